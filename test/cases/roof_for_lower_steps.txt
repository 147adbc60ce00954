                                                                          X

.....                                                                X
     .......
            ......                                              X     ######
                  .......                                  X          ######
                         ......                                  ###########
                            =======================X========================
                                      ......        |       ################
                                          ....X     |#######################
                                    ......          ########################
                              ......     o     #############################
                        ......      o          #############################
                  ......                  ##################################
            ......    |              #######################################
      ......          |              #######################################
......                |         ############################################
^---------------------------------------------------------------------------

^ touchline   # stand   | railing   = roof, from its edge
o clear eye   X blocked eye   . sight lines of row 3
Each character is 156 mm wide and 312 mm tall.

Row  Step  Floor  Touchline limit   Spare  High ball limit  Spare  View
  1   300    300  hoarding             29  roof edge         1108  clear
  2   350    650  heads in row 1       30  roof edge          516  clear
  3   550   1200  heads in row 2      195  roof edge         -240  BLOCKED
  4   550   1750  roof at the eyes     50  roof edge         -968  BLOCKED
  5   550   2300  roof at the eyes   -500  roof edge        -1764  BLOCKED
  6   550   2850  roof at the eyes  -1050  roof edge        -2430  BLOCKED
  7   550   3400  roof at the eyes  -1600  roof edge        -3073  BLOCKED
  8   550   3950  roof at the eyes  -2150  roof edge        -3693  BLOCKED

Row 3's line to the high ball is 240 mm above the roof edge.
Row 4's line to the high ball is 968 mm above the roof edge.
Row 5's line to the high ball is 1764 mm above the roof edge.
Row 5's eyes are 500 mm above the roof.
Row 6's line to the high ball is 2430 mm above the roof edge.
Row 6's eyes are 1050 mm above the roof.
Row 7's line to the high ball is 3073 mm above the roof edge.
Row 7's eyes are 1600 mm above the roof.
Row 8's line to the high ball is 3693 mm above the roof edge.
Row 8's eyes are 2150 mm above the roof.

For a clear stand, the roof has to be raised to 6356 mm.

Run  First row  Last row  Step  Count
  1          2         2   350      1
  2          3         8   550      6

Most runs  Back row's floor
        1  blocked at row 3
        2  blocked at row 3
      any  blocked at row 3

The back row's floor is 3950 mm above the pitch.
Blocked rows: 6 of 8. Within the limit on runs, no choice of these steps clears all of rows 1 to 3.
