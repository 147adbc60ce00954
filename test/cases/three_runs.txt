              ==============================================================


...........
           ....................
                               .....................
                                                    ....................
                                                                        o..o
                                                                   ..o..
                                                               ...o      ###
                                                          ..... o  #########
                                                      ....o  o  ############
                                                 ..... o     ###############
                                             ....   o      #################
                                        .....     o  #######################
                                    ....    o  o  ##########################
                               .....     o     #############################
                           ....    o  o   ##################################
                      .....      o     #####################################
                  ....     o  o  ###########################################
             .....      o     ##############################################
         ....        o     #################################################
    .....   |         ######################################################
....        |      #########################################################
^---------------------------------------------------------------------------

^ touchline   # stand   | railing   = roof, from its edge
o clear eye   X blocked eye   . sight lines of row 20
Each character is 283 mm wide and 566 mm tall.

Row  Step  Floor  Touchline limit  Spare  High ball limit  Spare  View
  1   450    450  hoarding            39  roof edge        11135  clear
  2   340    790  heads in row 1      20  roof edge        10572  clear
  3   340   1130  heads in row 2       9  roof edge        10031  clear
  4   340   1470  heads in row 3       0  roof edge         9511  clear
  5   400   1870  heads in row 4      47  roof edge         8957  clear
  6   400   2270  heads in row 5      36  roof edge         8423  clear
  7   400   2670  heads in row 6      27  roof edge         7909  clear
  8   400   3070  heads in row 7      19  roof edge         7412  clear
  9   400   3470  heads in row 8      12  roof edge         6932  clear
 10   400   3870  heads in row 9       6  roof edge         6469  clear
 11   400   4270  heads in row 10      0  roof edge         6021  clear
 12   450   4720  heads in row 11     43  roof edge         5548  clear
 13   450   5170  heads in row 12     36  roof edge         5091  clear
 14   450   5620  heads in row 13     30  roof edge         4649  clear
 15   450   6070  heads in row 14     24  roof edge         4220  clear
 16   450   6520  heads in row 15     19  roof edge         3804  clear
 17   450   6970  heads in row 16     15  roof edge         3401  clear
 18   450   7420  heads in row 17     10  roof edge         3010  clear
 19   450   7870  heads in row 18      6  roof edge         2630  clear
 20   450   8320  heads in row 19      3  roof edge         2262  clear

Run  First row  Last row  Step  Count
  1          2         4   340      3
  2          5        11   400      7
  3         12        20   450      9

Most runs  Back row's floor
        1             10520
        2              8820
        3              8320
      any              7790

The back row's floor is 8320 mm above the pitch.
Every row is clear, and within the limit on runs no clear stand has a lower back row.
