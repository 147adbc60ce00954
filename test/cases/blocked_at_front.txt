...
   .....                                                                   o
        ......                                                       o
              ......
                    ......                                     o
                          .....                          o
                               ......              o                 #######
                                     ......                    #############
                                       .....X            ###################
                             ..........                  ###################
                   ........|.                      #########################
          .........        |                ################################
..........                 |                ################################
^---------------------------------------------------------------------------

^ touchline   # stand   | railing   = roof, from its edge
o clear eye   X blocked eye   . sight lines of row 1
Each character is 129 mm wide and 258 mm tall.

Row  Step  Floor  Touchline limit  Spare  High ball limit  Spare  View
  1     0      0  hoarding           -26  nothing              -  BLOCKED
  2   350    350  hoarding            71  nothing              -  clear
  3   350    700  heads in row 2      54  nothing              -  clear
  4   350   1050  heads in row 3      40  nothing              -  clear
  5   350   1400  heads in row 4      28  nothing              -  clear
  6   350   1750  heads in row 5      19  nothing              -  clear

Row 1's line to the touchline is 26 mm below the top of the hoarding.

Run  First row  Last row  Step  Count
  1          2         6   350      5

Most runs  Back row's floor
        1  blocked at row 1
        2  blocked at row 1
      any  blocked at row 1

The back row's floor is 1750 mm above the pitch.
Blocked rows: 1 of 6. Within the limit on runs, no choice of these steps clears row 1.
