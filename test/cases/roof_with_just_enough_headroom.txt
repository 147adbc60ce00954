                         ===================================================














                                                                     ......o
                                                      ....................
                                       ...............           ....
                        ...............                     .....
         ...............                               .....   o
.........                                          ....
                                              .....
                                          ....
                                     .....
                                .....
                            ....
                       .....
                  .....
              ....                                             #############
         .....                                                 #############
     ....                                                      #############
.....                                                          #############
^---------------------------------------------------------------------------

^ touchline   # stand   | railing   = roof, from its edge
o clear eye   X blocked eye   . sight lines of row 2
Each character is 79 mm wide and 158 mm tall.

Row  Step  Floor  Touchline limit   Spare  High ball limit   Spare  View
  1     0      0  roof at the eyes   3000  roof at the eyes   3000  clear
  2   600    600  heads in row 1       76  roof at the eyes   2400  clear

For this stand, the roof can be as low as 2600 mm.

The back row's floor is 600 mm above the pitch.
Every row is clear, and these steps make no lower stand that is.
