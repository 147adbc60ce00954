       ........
               .........
                        ....================================================
                                 ........
                                         .........
                                                  ........
                                                          .........
                                                                   .......X
                                                                     .....
                                                                .....o
                                                          ......o
                                                     ..... o          ######
                                                ....|                 ######
                                          ......   o|            ###########
                                     .....    o     |       ################
                                .....    o          |#######################
                          ......                    ########################
                     .....          o          #############################
                .....                     ##################################
           .....      |              #######################################
     ......           |              #######################################
.....                 |         ############################################
^---------------------------------------------------------------------------

^ touchline   # stand   | railing   = roof, from its edge
o clear eye   X blocked eye   . sight lines of row 8
Each character is 156 mm wide and 312 mm tall.

Row  Step  Floor  Touchline limit  Spare  High ball limit  Spare  View
  1   300    300  hoarding            29  roof edge         4058  clear
  2   390    690  heads in row 1      65  roof edge         3427  clear
  3   390   1080  heads in row 2      48  roof edge         2822  clear
  4   390   1470  heads in row 3      34  roof edge         2239  clear
  5   550   2020  gangway rail        34  roof edge         1436  clear
  6   390   2410  heads in row 5      12  roof edge          904  clear
  7   390   2800  heads in row 6       5  roof edge          392  clear
  8   400   3200  heads in row 7       7  roof edge         -111  BLOCKED

Row 8's line to the high ball is 111 mm above the roof edge.

Run  First row  Last row  Step  Count
  1          2         7   390      5
  2          8         8   400      1

Most runs  Back row's floor
        1  blocked at row 8
        2  blocked at row 8
      any              2960

The back row's floor is 3200 mm above the pitch.
Blocked rows: 1 of 8. Within the limit on runs, no choice of these steps clears all of rows 1 to 8.
