                                                                          X
                            =========================================X======
..............................................               ...o..
                                                        .....
                                                  ......   o          ######
                                             ..... o|            ###########
                                       ...... o     |       ################
                                 ......             |#######################
                            .....        o          ########################
                      ......        o          #############################
                 .....                    ##################################
           ......     |              #######################################
      .....           |              #######################################
......                |         ############################################
^---------------------------------------------------------------------------

^ touchline   # stand   | railing   = roof, from its edge
o clear eye   X blocked eye   . sight lines of row 7
Each character is 156 mm wide and 312 mm tall.

Row  Step  Floor  Touchline limit   Spare  High ball limit   Spare  View
  1   300    300  hoarding             29  roof edge          2260  clear
  2   350    650  heads in row 1       30  roof edge          1884  clear
  3   350   1000  heads in row 2       17  roof edge          1543  clear
  4   350   1350  heads in row 3        6  roof edge          1232  clear
  5   550   1900  gangway rail         48  roof at the eyes    771  clear
  6   400   2300  heads in row 5       31  roof at the eyes    371  clear
  7   400   2700  roof at the eyes    -29  roof at the eyes    -29  BLOCKED
  8   400   3100  roof at the eyes   -429  roof at the eyes   -429  BLOCKED

Row 7's eyes are 29 mm above the roof.
Row 8's eyes are 429 mm above the roof.

For a clear stand, the roof has to be raised to 4300 mm.
That leaves only 1200 mm above the back row's floor.

The back row's floor is 3100 mm above the pitch.
Blocked rows: 2 of 8. No choice of these steps clears all of rows 1 to 7.
