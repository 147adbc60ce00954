                            ================================================



                                                                          X

                                                                     o
                                                                o
                                                           X          ######
.....                                                            ###########
     ......                                        o|            ###########
           ......                                   |       ################
                 ......                       o     |#######################
                       ......            X          ########################
                             ......            #############################
                              |.....X          #############################
                      |  .....|           ##################################
                   ...|..     |      #######################################
             ......   |       |      #######################################
      .......         |       | ############################################
......                |       | ############################################
^---------------------------------------------------------------------------

^ touchline   # stand   | railing   = roof, from its edge
o clear eye   X blocked eye   . sight lines of row 1
Each character is 156 mm wide and 312 mm tall.

Row  Step  Floor  Touchline limit  Spare  High ball limit  Spare  View
  1   600    600  hoarding          -185  roof edge         4317  BLOCKED
  2   550   1150  hoarding           -25  roof edge         3540  BLOCKED
  3   400   1550  heads in row 2       6  roof edge         2933  clear
  4   450   2000  heads in row 3      41  roof edge         2303  clear
  5   550   2550  heads in row 4     -27  roof edge         1514  BLOCKED
  6   450   3000  heads in row 5      25  roof edge          939  clear
  7   450   3450  heads in row 6      17  roof edge          384  clear
  8   450   3900  heads in row 7       9  roof edge         -151  BLOCKED

Row 1's line to the touchline is 171 mm below the top of the fence.
Row 1's line to the touchline is 185 mm below the top of the hoarding.
Row 2's line to the touchline is 25 mm below the top of the hoarding.
Row 5's line to the touchline is 27 mm short of the clearance over the heads in row 4.
Row 5's line to the touchline is 26 mm below the top of the gangway rail.
Row 8's line to the high ball is 151 mm above the roof edge.

The back row's floor is 3900 mm above the pitch.
Blocked rows: 4 of 8. No choice of these steps clears row 1.
