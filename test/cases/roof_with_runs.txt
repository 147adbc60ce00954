...                         ================================================
   ..........
             ..........
                       .........
                                ..........
                                          ..........
                                                    .........
                                                             ..........
                                                                       ....o
                                                                   ...o.
                                                              ....o
                                                         ....o         #####
                                                   ......         ##########
                                              .....      o        ##########
                                         .....      o         ##############
                                    .....       o        ###################
                               .....       o         #######################
                          .....        o        ############################
                     .....        o         ################################
               ......                  #####################################
          .....                    #########################################
     .....                    ##############################################
.....                         ##############################################
^---------------------------------------------------------------------------

^ touchline   # stand   | railing   = roof, from its edge
o clear eye   X blocked eye   . sight lines of row 10
Each character is 178 mm wide and 356 mm tall.

Row  Step  Floor  Touchline limit      Spare  High ball limit  Spare  View
  1   450    450  floor edge of row 1   1025  roof edge         5967  clear
  2   340    790  heads in row 1          20  roof edge         5390  clear
  3   340   1130  heads in row 2           9  roof edge         4835  clear
  4   340   1470  heads in row 3           0  roof edge         4301  clear
  5   420   1890  heads in row 4          65  roof edge         3714  clear
  6   420   2310  heads in row 5          53  roof edge         3149  clear
  7   420   2730  heads in row 6          42  roof edge         2604  clear
  8   420   3150  heads in row 7          33  roof edge         2078  clear
  9   420   3570  heads in row 8          25  roof edge         1570  clear
 10   420   3990  heads in row 9          18  roof edge         1080  clear

For this stand, the roof can be as low as 6920 mm.

Run  First row  Last row  Step  Count
  1          2         4   340      3
  2          5        10   420      6

Most runs  Back row's floor
        1              4230
        2              3990
      any              3830

The back row's floor is 3990 mm above the pitch.
Every row is clear, and within the limit on runs no clear stand has a lower back row.
