       ....
           .....
                .===========================================================
                    .....
                         ....
                             .....
                                  ....
                                      .....
                                           ....                            X
                                               .....                   X
                                                    ....      X   X
                                                     .....X
                                          ......o...o
                                ..........                         #########
                     ...........                               #############
           ..........                               ########################
...........                                      ###########################
^---------------------------------------------------------------------------

^ touchline   # stand   | railing   = roof, from its edge
o clear eye   X blocked eye   . sight lines of row 3
Each character is 190 mm wide and 380 mm tall.

Row  Step  Floor  Touchline limit   Spare  High ball limit  Spare  View
  1     0      0  roof at the eyes   3732  roof edge          767  clear
  2   250    250  heads in row 1       59  roof edge          324  clear
  3   250    500  heads in row 2      -38  roof edge         -257  BLOCKED
  4   250    750  heads in row 3       32  roof edge         -673  BLOCKED
  5   250   1000  heads in row 4       26  roof edge        -1066  BLOCKED
  6   250   1250  heads in row 5       21  roof edge        -1437  BLOCKED
  7   250   1500  heads in row 6       24  roof edge        -1779  BLOCKED

Row 3's line to the touchline is 38 mm short of the clearance over the heads in row 2.
Row 3's line to the high ball is 257 mm above the roof edge.
Row 4's line to the high ball is 673 mm above the roof edge.
Row 5's line to the high ball is 1066 mm above the roof edge.
Row 6's line to the high ball is 1437 mm above the roof edge.
Row 7's line to the high ball is 1779 mm above the roof edge.

For a clear stand, the roof has to be raised to 7492 mm.

Run  First row  Last row  Step  Count
  1          2         7   250      6

Most runs  Back row's floor
        1  blocked at row 3
      any  blocked at row 3

The back row's floor is 1500 mm above the pitch.
Blocked rows: 5 of 7. Within the limit on runs, no choice of these steps clears all of rows 1 to 3.
