                                     =======================================









.....
     .....
          ......
                ......
                      ......
                            ......
                                  ......
                                        ......
                                              ......
                                                    ......
                                                          .....
                                                               ......
                                                                     ......
                                                                     ......X
                                                            ...o.....
                                                   .........
                                           ........
                                  .........
                          ........
                 .........
         ........                                              #############
.........                                                      #############
^---------------------------------------------------------------------------

^ touchline   # stand   | railing   = roof, from its edge
o clear eye   X blocked eye   . sight lines of row 2
Each character is 79 mm wide and 158 mm tall.

Row  Step  Floor  Touchline limit   Spare  High ball limit  Spare  View
  1     0      0  roof at the eyes   3800  roof edge         3082  clear
  2   200    200  heads in row 1      -94  roof edge         2580  BLOCKED

Row 2's line to the touchline is 94 mm short of the clearance over the heads in row 1.

For this stand, the roof can be as low as 2420 mm.
No roof height clears every row, so don't build to this one.

The back row's floor is 200 mm above the pitch.
Blocked rows: 1 of 2. No choice of these steps clears all of rows 1 to 2.
