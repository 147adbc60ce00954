.........
         .........
                  ........  ================================================
                          .........
                                   .........
                                            ........
                                                    .........
                                                             .........
                                                                      ....o
                                                                   ..o..
                                                              .....
                                                         .....  o
                                                    .....  o          ######
                                               .....|            ###########
                                         ......    o|       ################
                                    .....     o     |       ################
                               .....     o          |#######################
                          .....                     ########################
                     .....          o          #############################
                .....                     ##################################
          ......      |              #######################################
     .....            |              #######################################
.....                 |         ############################################
^---------------------------------------------------------------------------

^ touchline   # stand   | railing   = roof, from its edge
o clear eye   X blocked eye   . sight lines of row 8
Each character is 156 mm wide and 312 mm tall.

Row  Step  Floor  Touchline limit  Spare  High ball limit  Spare  View
  1   300    300  hoarding            29  roof edge         4608  clear
  2   400    700  heads in row 1      74  roof edge         3968  clear
  3   400   1100  heads in row 2      56  roof edge         3353  clear
  4   400   1500  heads in row 3      41  roof edge         2761  clear
  5   600   2100  gangway rail        25  roof edge         1915  clear
  6   400   2500  heads in row 5      15  roof edge         1376  clear
  7   400   2900  heads in row 6       7  roof edge          856  clear
  8   400   3300  heads in row 7       0  roof edge          355  clear

Run  First row  Last row  Step  Count
  1          2         8   400      6

Most runs  Back row's floor
        1              3300
      any              3150

The back row's floor is 3300 mm above the pitch.
Every row is clear, and within the limit on runs no clear stand has a lower back row.
