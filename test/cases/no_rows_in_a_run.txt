                                                           ......
                                                                 ......
                                                                       ....o
                                                                    .......
                                                            ........
                                                     .......   o
                                             ........
                                      .......
                              ........
                       .......
               ........                                        #############
        .......                                                #############
........                                                       #############
^---------------------------------------------------------------------------

^ touchline   # stand   | railing   = roof, from its edge
o clear eye   X blocked eye   . sight lines of row 2
Each character is 79 mm wide and 158 mm tall.

Row  Step  Floor  Touchline limit  Spare  High ball limit  Spare  View
  1     0      0  nothing              -  nothing              -  clear
  2   400    400  heads in row 1      43  nothing              -  clear

Most runs  Back row's floor
        1               400
        2               400
      any               400

The back row's floor is 400 mm above the pitch.
Every row is clear, and within the limit on runs no clear stand has a lower back row.
