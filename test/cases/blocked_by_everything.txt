                                                                           X
                                                              .X
            |                                    ..............
            |                       .............       ...          =======
            |          .............                ....
          ..|..........                         ....
..........  |                               ....
            |                            ...
            |                        ....                      #############
            |            ###################################################
            |            ###################################################
            |            ###################################################
            |         ...###################################################
            |      ...   ###################################################
            |  ....      ###################################################
           .|..          ###################################################
       .... |            ###################################################
    ...     |            ###################################################
....        |            ###################################################
^---------------------------------------------------------------------------

^ touchline   # stand   | railing   = roof, from its edge
o clear eye   X blocked eye   . sight lines of row 1
Each character is 79 mm wide and 158 mm tall.

Row  Step  Floor  Touchline limit  Spare  High ball limit  Spare  View
  1  1500   1500  west gate        -2060  west gate         -519  BLOCKED
  2   200   1700  west gate        -2117  west gate         -492  BLOCKED

Row 1's line to the touchline is 2060 mm below the top of the east gate.
Row 1's line to the touchline is 2060 mm below the top of the west gate.
Row 1's line to the touchline is 420 mm below the floor edge of row 1.
Row 1's line to the high ball is 519 mm below the top of the east gate.
Row 1's line to the high ball is 519 mm below the top of the west gate.
Row 2's line to the touchline is 374 mm short of the clearance over the heads in row 1.
Row 2's line to the touchline is 2117 mm below the top of the east gate.
Row 2's line to the touchline is 2117 mm below the top of the west gate.
Row 2's line to the touchline is 534 mm below the floor edge of row 1.
Row 2's line to the touchline is 159 mm above the roof edge.
Row 2's line to the high ball is 49 mm short of the clearance over the heads in row 1.
Row 2's line to the high ball is 492 mm below the top of the east gate.
Row 2's line to the high ball is 492 mm below the top of the west gate.
Row 2's line to the high ball is 321 mm above the roof edge.
Row 2's eyes are 400 mm above the roof.

For this stand, the roof has to be raised to 2900 mm.
That leaves only 1200 mm above the back row's floor.
No roof height clears every row, so don't build to this one.

The back row's floor is 1700 mm above the pitch.
Blocked rows: 2 of 2. No choice of these steps clears row 1.
