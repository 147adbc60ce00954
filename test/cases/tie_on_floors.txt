                                                        ......
                                                              .......
                                                                     ......o
                                                                     ......
                                                               ......
                                                         ......    o
                                                  .......
                                            ......       o
                                      ......                       #########
                               .......           o                 #########
                         ......                                    #########
                   ......                                ###################
             ......                                      ###################
      .......                                    ###########################
......                                           ###########################
^---------------------------------------------------------------------------

^ touchline   # stand   | railing   = roof, from its edge
o clear eye   X blocked eye   . sight lines of row 4
Each character is 102 mm wide and 204 mm tall.

Row  Step  Floor  Touchline limit  Spare  High ball limit  Spare  View
  1     0      0  nothing              -  nothing              -  clear
  2   350    350  heads in row 1      23  nothing              -  clear
  3   450    800  heads in row 2      70  nothing              -  clear
  4   450   1250  heads in row 3     105  nothing              -  clear

Run  First row  Last row  Step  Count
  1          2         2   350      1
  2          3         4   450      2

Most runs  Back row's floor
        1              1350
        2              1250
      any              1150

The back row's floor is 1250 mm above the pitch.
Every row is clear, and within the limit on runs no clear stand has a lower back row.
