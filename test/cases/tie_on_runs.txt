                                                          .......
                                                                 .......
                                                                        ...o
                                                                   .o....
                                                            .......
                                                     .......o
                                               ......
                                        .......      o              ########
                                 .......    o                       ########
                           ......                           ################
                    .......                          #######################
             .......                                 #######################
       ......                               ################################
.......                                     ################################
^---------------------------------------------------------------------------

^ touchline   # stand   | railing   = roof, from its edge
o clear eye   X blocked eye   . sight lines of row 5
Each character is 112 mm wide and 224 mm tall.

Row  Step  Floor  Touchline limit  Spare  High ball limit  Spare  View
  1     0      0  nothing              -  nothing              -  clear
  2   350    350  heads in row 1      31  nothing              -  clear
  3   350    700  heads in row 2      66  nothing              -  clear
  4   350   1050  heads in row 3      27  nothing              -  clear
  5   300   1350  heads in row 4       0  nothing              -  clear

Run  First row  Last row  Step  Count
  1          2         4   350      3
  2          5         5   300      1

Most runs  Back row's floor
        1              1400
        2              1350
        3              1350
      any              1300

The back row's floor is 1350 mm above the pitch.
Every row is clear, and within the limit on runs no clear stand has a lower back row.
