                                                        ........
                                                                .........
                                                                      ....o
                                                                 ....o
                                                            ....o
                                                      ......
                                                 .....     o          #####=
                                           ......  o|            ###########
                                      .....   o     |       ################
                                 .....              |#######################
                           ......        o          ########################
                      .....         o          #############################
                ......                    ##################################
           .....      |              #######################################
     ......           |              #######################################
.....                 |         ############################################
^---------------------------------------------------------------------------

^ touchline   # stand   | railing   = roof, from its edge
o clear eye   X blocked eye   . sight lines of row 8
Each character is 156 mm wide and 312 mm tall.

Row  Step  Floor  Touchline limit  Spare  High ball limit  Spare  View
  1   300    300  hoarding            29  nothing              -  clear
  2   350    650  heads in row 1      30  nothing              -  clear
  3   350   1000  heads in row 2      17  nothing              -  clear
  4   350   1350  heads in row 3       6  nothing              -  clear
  5   550   1900  gangway rail        48  nothing              -  clear
  6   400   2300  heads in row 5      31  nothing              -  clear
  7   400   2700  heads in row 6      22  nothing              -  clear
  8   400   3100  heads in row 7      14  nothing              -  clear

No row is under a roof.

The back row's floor is 3100 mm above the pitch.
Every row is clear, and these steps make no lower stand that is.
