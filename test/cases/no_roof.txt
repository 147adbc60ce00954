                                                           ......
                                                                 ......
                                                                       ....o
                                                                    .......
                                                            ........
                                                     .......   o
                                             ........
                                      .......
                              ........
                       .......
               ........                                        #############
        .......                                                #############
........                                                       #############
^---------------------------------------------------------------------------

^ touchline   # stand   | railing   = roof, from its edge
o clear eye   X blocked eye   . sight lines of row 2
Each character is 79 mm wide and 158 mm tall.

Row  Step  Floor  Touchline limit  Spare  High ball limit  Spare  View
  1     0      0  nothing              -  nothing              -  clear
  2   400    400  heads in row 1      73  nothing              -  clear

No row is under a roof.

The back row's floor is 400 mm above the pitch.
Every row is clear, and these steps make no lower stand that is.
