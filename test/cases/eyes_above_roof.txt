                                                 .........................X
               .............=========================================o======
...............                                             ....o
                                                      ......
                                                 .....     o          ######
                                           ......  o|            ###########
                                      .....   o     |       ################
                                 .....              |#######################
                           ......        o          ########################
                      .....         o          #############################
                ......                    ##################################
           .....      |              #######################################
     ......           |              #######################################
.....                 |         ############################################
^---------------------------------------------------------------------------

^ touchline   # stand   | railing   = roof, from its edge
o clear eye   X blocked eye   . sight lines of row 8
Each character is 156 mm wide and 312 mm tall.

Row  Step  Floor  Touchline limit   Spare  High ball limit   Spare  View
  1   300    300  hoarding             29  roof edge          2289  clear
  2   350    650  heads in row 1       30  roof edge          1913  clear
  3   350   1000  heads in row 2       17  roof edge          1572  clear
  4   350   1350  heads in row 3        6  roof edge          1261  clear
  5   550   1900  gangway rail         48  roof at the eyes    800  clear
  6   400   2300  heads in row 5       31  roof at the eyes    400  clear
  7   400   2700  roof at the eyes      0  roof at the eyes      0  clear
  8   400   3100  roof at the eyes   -400  roof at the eyes   -400  BLOCKED

Row 8's eyes are 400 mm above the roof.

The back row's floor is 3100 mm above the pitch.
Blocked rows: 1 of 8. No choice of these steps clears all of rows 1 to 8.
