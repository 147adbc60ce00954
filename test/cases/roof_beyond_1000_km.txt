                                                  .X
                                                ..
                                              ..
                                             .
                                           ..
                                          .
                                        ..
                                      ..
                                     .
                                   ..
                                  .
                                ..
                              ..
                             .
                           ..
                          .
                        ..
                      ..
                     .
                   ..
                  .
                ..
              ..
             .
           ..
          .
        ..
      ..
     .
   ..
  .
====================================================
^---------------------------------------------------

^ touchline   # stand   | railing   = roof, from its edge
o clear eye   X blocked eye   . sight lines of row 1
Each character is 15625001 mm wide and 31250002 mm tall.

Row  Step  Floor  Touchline limit         Spare  High ball limit         Spare  View
  1     0      0  roof at the eyes   -999999201  roof at the eyes   -999999201  BLOCKED
  2   400    400  roof at the eyes   -999999601  roof at the eyes   -999999601  BLOCKED
  3   400    800  roof at the eyes  -1000000001  roof at the eyes  -1000000001  BLOCKED

Row 1's line to the high ball is 29950 mm above the roof edge.
Row 1's eyes are 999999201 mm above the roof.
Row 2's line to the high ball is 29950 mm above the roof edge.
Row 2's eyes are 999999601 mm above the roof.
Row 3's line to the high ball is 29950 mm above the roof edge.
Row 3's eyes are 1000000001 mm above the roof.

For this stand, the roof has to be raised to 1000000001 mm.
No roof height clears every row, so don't build to this one.

The back row's floor is 800 mm above the pitch.
Blocked rows: 3 of 3. No choice of these steps clears row 1.
