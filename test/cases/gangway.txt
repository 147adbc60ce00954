......
      ........
              .........     ================================================
                       ........
                               .........
                                        ........
                                                .........
                                                         .........
                                                                  ........
                                                                      ....o
                                                                .....o
                                                           .....o
                                                      .....o          ######
                                                ......                ######
                                           .....   o|            ###########
                                     ......   o     |       ################
                                .....               |#######################
                           .....         o          ########################
                     ......         o          #############################
                .....                     ##################################
           .....      |              #######################################
     ......           |              #######################################
.....                 |         ############################################
^---------------------------------------------------------------------------

^ touchline   # stand   | railing   = roof, from its edge
o clear eye   X blocked eye   . sight lines of row 8
Each character is 156 mm wide and 312 mm tall.

Row  Step  Floor  Touchline limit  Spare  High ball limit  Spare  View
  1   300    300  hoarding            29  roof edge         4608  clear
  2   350    650  heads in row 1      30  roof edge         4016  clear
  3   350   1000  heads in row 2      17  roof edge         3446  clear
  4   350   1350  heads in row 3       6  roof edge         2898  clear
  5   600   1950  gangway rail        42  roof edge         2048  clear
  6   400   2350  heads in row 5      27  roof edge         1507  clear
  7   400   2750  heads in row 6      18  roof edge          985  clear
  8   400   3150  heads in row 7      11  roof edge          481  clear

The back row's floor is 3150 mm above the pitch.
Every row is clear, and these steps make no lower stand that is.
