                            ================================================


......
      .......
             ........
                     .......
                            .......                                       o
                                   .......                           o
                                          .......
                                                 ........       o
                                                       ....X          ######
                                                 ..o|..          ###########
                                           ...o..   |       ################
                                     ......         |       ################
                               ......    o          |#######################
                         ......     o          #############################
                  .......                 ##################################
            ......    |              #######################################
      ......          |              #######################################
......                |         ############################################
^---------------------------------------------------------------------------

^ touchline   # stand   | railing   = roof, from its edge
o clear eye   X blocked eye   . sight lines of row 5
Each character is 156 mm wide and 312 mm tall.

Row  Step  Floor  Touchline limit  Spare  High ball limit  Spare  View
  1   300    300  hoarding            29  roof edge         4608  clear
  2   350    650  heads in row 1      30  roof edge         4016  clear
  3   350   1000  heads in row 2      17  roof edge         3446  clear
  4   350   1350  heads in row 3       6  roof edge         2898  clear
  5   450   1800  heads in row 4     -30  roof edge         2182  BLOCKED
  6   400   2200  heads in row 5      39  roof edge         1638  clear
  7   400   2600  heads in row 6      29  roof edge         1114  clear
  8   400   3000  heads in row 7      21  roof edge          608  clear

Row 5's line to the touchline is 30 mm short of the clearance over the heads in row 4.

Run  First row  Last row  Step  Count
  1          2         4   350      3
  2          6         8   400      3

Most runs  Back row's floor
        1  blocked at row 5
        2  blocked at row 5
      any  blocked at row 5

The back row's floor is 3000 mm above the pitch.
Blocked rows: 1 of 8. Within the limit on runs, no choice of these steps clears all of rows 1 to 5.
