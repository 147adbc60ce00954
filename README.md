# Seeing Over the Next Row

`sightline` is for a football club that's planning a small stand. You give it a side profile and the step heights that you can build with. It finds the lowest stand from which every row sees both the touchline and a high ball, draws it, and names what limits each row's view.

## Designing a stand

Build the tool, and give it a profile's file name, or `-` for standard input.

    stet build
    tmp/main examples/club.json

```text
.....
     ........
             .........      ================================================
                      ........
                              .........
                                       ........
                                               .........
                                                        ........
                                                                .........
                                                                      ....o
                                                                 ....o
                                                            ....o
                                                      ......
                                                 .....     o          ######
                                           ......  o|            ###########
                                      .....   o     |       ################
                                 .....              |#######################
                           ......        o          ########################
                      .....         o          #############################
                ......                    ##################################
           .....      |              #######################################
     ......           |              #######################################
.....                 |         ############################################
^---------------------------------------------------------------------------

^ touchline   # stand   | railing   = roof, from its edge
o clear eye   X blocked eye   . sight lines of row 8
Each character is 156 mm wide and 312 mm tall.

Row  Step  Floor  Touchline limit  Spare  High ball limit  Spare  View
  1   300    300  hoarding            29  roof edge         4608  clear
  2   350    650  heads in row 1      30  roof edge         4016  clear
  3   350   1000  heads in row 2      17  roof edge         3446  clear
  4   350   1350  heads in row 3       6  roof edge         2898  clear
  5   550   1900  gangway rail        48  roof edge         2093  clear
  6   400   2300  heads in row 5      31  roof edge         1551  clear
  7   400   2700  heads in row 6      22  roof edge         1028  clear
  8   400   3100  heads in row 7      14  roof edge          524  clear

The back row's floor is 3100 mm above the pitch.
Every row is clear, and these steps make no lower stand that is.
```

A row's **touchline limit** is whatever its line of sight passes with least room: the heads in a row in front, a railing, the front edge of a raised floor, or the roof. Its **high ball limit** is the roof, or "nothing" if the row isn't under one, unless something else blocks that line by more. **Spare** is the vertical gap there in millimetres, beyond any required clearance. If that's negative, the row is blocked, and sentences below the table say why.

The tool exits with 0 if every row is clear, 1 if any is blocked, 2 if the profile can't be used, and 3 if the output was lost. A closed pipe, as with `| head`, ends it with 141.

## Two warnings

**A clear row may have no room to stand up in.** A verdict takes no account of headroom, so a row can be clear with its eyes exactly at the roof's height. The only check is one line from `--roof-height`, which says when the height that it gives is less than 2000 mm above the back row's floor. That line changes no height, verdict or exit code.

**A blocked stand may not be the one with the fewest blocked rows.** It clears as many rows from the front as it can. Another stand might give up a single row to keep all those behind it.

## Writing a profile

This is examples/club.json. Lengths are whole millimetres, and a `distance` runs from the touchline toward the stand. NOTES.md lists what's refused.

```json
{
  "front": 5000,
  "row_depths": [800, 800, 800, 800, 1200, 800, 800, 800],
  "eye_height": 1200,
  "eye_from_back": 150,
  "clearance": 90,
  "front_steps": [0, 150, 300, 450, 600],
  "steps": [250, 300, 350, 400, 450, 550],
  "railings": [
    {"name": "hoarding", "distance": 3500, "height": 900},
    {"name": "gangway rail", "row": 5, "height": 800}
  ],
  "roof": {"distance": 4500, "height": 6500},
  "high_ball": {"into_pitch": 34000, "height": 15000}
}
```

| Name | Meaning |
|-|-|
| `front` | The distance of the first row's front edge. |
| `row_depths` | Each row's depth, from the front. |
| `eye_height` | The height of a spectator's eyes above their row's floor. |
| `eye_from_back` | How far the eyes are from their row's back edge. It's 0 by default. |
| `clearance` | How far a line has to pass above the **eyes** of each row in front (the "C value"). |
| `front_steps` | The heights that the first row's floor may have. It's `[0]` by default. |
| `steps` | The heights available from one row to the next. Each may be used any number of times. |
| `own_steps` | Optional, for a gangway. With `[{"row": 5, "steps": [600, 750]}]`, the step up to row 5 comes from that list in place of `steps`. |
| `max_runs` | Optional, from 1 to 20. The most runs of equal steps that the stand may have. |
| `railings` | Optional. Each stands on the ground at a `distance`, or on the front edge of a `row`, counted from 1. Its `height` is above what it stands on. |
| `roof` | Optional. The underside of its front edge, with its `height` above the pitch. It runs back level from there, over the whole stand. |
| `high_ball` | How far the ball is beyond the touchline, and how high. |

## Keeping to a few runs of equal steps

A run is consecutive rows with equal steps. Row 1 and rows with their own steps are skipped, so equal steps on both sides of a gangway are one run. If the profile has `max_runs`, the report gains two tables. This one has 20 rows and allows 3 runs, and its report ends as shown.

    tmp/main test/cases/three_runs.json

```text
Run  First row  Last row  Step  Count
  1          2         4   340      3
  2          5        11   400      7
  3         12        20   450      9

Most runs  Back row's floor
        1             10520
        2              8820
        3              8320
      any              7790

The back row's floor is 8320 mm above the pitch.
Every row is clear, and within the limit on runs no clear stand has a lower back row.
```

The first table lists the runs, with the number of steps in each. The second shows what you'd get by allowing fewer runs, or any number. If such a stand is blocked, its line gives the first blocked row, as in `blocked at row 9`.

## Finding how high the roof has to be

    tmp/main --roof-height examples/club.json

This option adds one of four answers to the report.

| If | It says |
|-|-|
| no row's eyes are under a roof | `No row is under a roof.` |
| the stand is clear, as this one is | `For this stand, the roof can be as low as 5976 mm.` |
| it's blocked, but a higher roof would give a clear stand | `For a clear stand, the roof has to be raised to 5976 mm.` |
| it's blocked under any roof | A height for this stand, and then `No roof height clears every row, so don't build to this one.` |

A height **for this stand** is the lowest roof that blocks no row of the stand that's printed. A height **for a clear stand** is the lowest that gives one. Run again with it to see that stand, since with `max_runs` its steps may be different. Either way, the roof's edge stays at the profile's distance.

## What's proved

The compiler proves these for every profile.

- **A profile is taken as it's written.** Once its JSON is read, it's accepted exactly when its measurements fit together, and everything is placed where it says. The reading rests on the JSON library's own claims.
- **The stand is one that you allowed.** Every step comes from its row's list, and even a blocked stand keeps to `max_runs`.
- **No allowed stand is better.** None clears more rows from the front. If any is clear, so is yours, and no clear one has a lower back row. Without `max_runs`, no clear one has any row lower, and each row takes the lowest step that's enough, or else the tallest.
- **Verdicts are exact.** A row is called clear exactly when both its lines pass over every row in front by the clearance, pass over every railing and floor edge, and aren't above the roof. No clear line passes through the stand or the roof at any point, and a clear stand's roof runs into no floor or railing.
- **The table of rows is true.** Each row has its real step and floor, and the limits described above. Each Spare is the real gap, rounded down by less than 1 mm. Neither line has less room at any obstacle than the row's smaller Spare, or less room anywhere under the roof than its own.
- **So are the main sentences.** Every railing that blocks a line is named, with the real gap. The "Most runs" table and the two closing lines are true.
- **The roof advice is true.** You get the answer that fits your stand, its height is the lowest in whole millimetres, and the line on headroom comes exactly when it should, with the real gap. The option changes nothing else.
- **The command prints the drawing and the report for an accepted profile, and nothing else.** Exit codes 0 to 3 are given as described above. Choosing the stand and writing the report can't overflow or panic. This supposes that the drawing doesn't panic, and leaves out the library that lines up the columns.

Most of these promises are claims on the functions and types that keep them, and the rest are in src/promises.stet. Their terms are defined in src/definitions/, apart from the code that they judge.

## What's only tested

- The drawing is tested by reading it back, on random profiles with no own steps or `max_runs`.
- The other sentences on blocked rows are tested, as are the table of runs, the order of the report's parts and sentences, and which limit is named in a tie.
- With `max_runs`, tests check how a tie between stands is settled, and which steps a blocked stand gets behind its clear rows.
- Tests check the JSON's names, defaults and ranges, the names that a railing may have, and the wording of each refusal. They also check the command line, that the named file is the one that's read, and that a failed write is noticed.

On random profiles of up to seven rows, the whole report and the exit code are also compared with a slow, plain model that tries every possible stand (src/model*.tests). test/cases/ has worked profiles with their exact output. test/run.sh runs the built tool on 10,000 rows, and checks that 300 rows with 100 step heights and 20 runs take two seconds at most.

To check all of this, run `stet prove --thorough`, and then `stet test --thorough --scripts`.
