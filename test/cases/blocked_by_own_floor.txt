       .......
              ......
                    ......                                               o
                          .......
                                 ......                          X
                                       .......
                                              ......
                                                    .....X
                                                     ....          #########
                                                 ....              #########
                                            .....          #################
                                        ....               #################
                                   .....                   #################
                             ###############################################
                          ...###############################################
                      ....   ###############################################
                  ....       ###############################################
             .....           ###############################################
         ....                ###############################################
    .....                    ###############################################
....                         ###############################################
^---------------------------------------------------------------------------

^ touchline   # stand   | railing   = roof, from its edge
o clear eye   X blocked eye   . sight lines of row 1
Each character is 101 mm wide and 202 mm tall.

Row  Step  Floor  Touchline limit      Spare  High ball limit  Spare  View
  1  1500   1500  floor edge of row 1   -142  nothing              -  BLOCKED
  2   600   2100  floor edge of row 1    -34  nothing              -  BLOCKED
  3   500   2600  heads in row 2           7  nothing              -  clear

Row 1's line to the touchline is 142 mm below the floor edge of row 1.
Row 2's line to the touchline is 34 mm below the floor edge of row 1.

The back row's floor is 2600 mm above the pitch.
Blocked rows: 2 of 3. No choice of these steps clears row 1.
