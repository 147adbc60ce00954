# Seeing Over the Next Row

`sightline` finds the lowest spectator stand from which every row sees the touchline and a high ball. It builds the rows from the step heights that you have, prints the section, and names what limits each row's view.

    stet build
    tmp/main examples/club.json    # or - for standard input

```text
.....
     ........
             .........      ================================================
                      ........
                              .........
                                       ........
                                               .........
                                                        ........
                                                                .........
                                                                      ....o
                                                                 ....o
                                                            ....o
                                                      ......
                                                 .....     o          ######
                                           ......  o|            ###########
                                      .....   o     |       ################
                                 .....              |#######################
                           ......        o          ########################
                      .....         o          #############################
                ......                    ##################################
           .....      |              #######################################
     ......           |              #######################################
.....                 |         ############################################
^---------------------------------------------------------------------------

^ touchline   # stand   | railing   = roof, from its edge
o clear eye   X blocked eye   . sight lines of row 8
Each character is 156 mm wide and 312 mm tall.

Row  Step  Floor  Touchline limit  Spare  High ball limit  Spare  View
  1   300    300  hoarding            29  roof edge         4608  clear
  2   350    650  heads in row 1      30  roof edge         4016  clear
  3   350   1000  heads in row 2      17  roof edge         3446  clear
  4   350   1350  heads in row 3       6  roof edge         2898  clear
  5   550   1900  gangway rail        48  roof edge         2093  clear
  6   400   2300  heads in row 5      31  roof edge         1551  clear
  7   400   2700  heads in row 6      22  roof edge         1028  clear
  8   400   3100  heads in row 7      14  roof edge          524  clear

The back row's floor is 3100 mm above the pitch.
Every row is clear, and these steps make no lower stand that is.
```

A row's touchline limit is whatever its line passes with least to spare: the heads in a row in front, a railing, the front edge of a raised floor (its own included), or the roof. Its high ball limit is the roof, unless something else blocks that line by more. "Spare" is the vertical gap there in mm, beyond any required clearance, and is negative if the line is blocked. A blocked row also gets sentences that say why: one for each railing that blocks a line, in the profile's order, but only one each for the worst heads and the worst floor edge.

The roof is level. A row whose eyes are at the edge's distance, or further back, has two limits from it on each line: `roof edge`, and `roof at the eyes`, whose Spare is the roof's height less the eyes' height above the pitch. **A verdict takes no account of headroom,** so a row whose eyes are exactly at the roof's height can be clear.

A blocked stand clears as many rows from the front as it can, with `max_runs` or without. **Another stand might have fewer blocked rows,** such as one that gives up a single row to keep all those behind it.

It exits with 0 if every row is clear, 1 if any is blocked, 2 if the profile can't be used, and 3 if the output was lost. A closed pipe, as with `| head`, ends it with 141.

## The profile

```json
{
  "front": 5000,
  "row_depths": [800, 800, 800, 800, 1200, 800, 800, 800],
  "eye_height": 1200,
  "eye_from_back": 150,
  "clearance": 90,
  "front_steps": [0, 150, 300, 450, 600],
  "steps": [250, 300, 350, 400, 450, 550],
  "railings": [
    {"name": "hoarding", "distance": 3500, "height": 900},
    {"name": "gangway rail", "row": 5, "height": 800}
  ],
  "roof": {"distance": 4500, "height": 6500},
  "high_ball": {"into_pitch": 34000, "height": 15000}
}
```

Lengths are whole millimetres. A `distance` runs from the touchline toward the stand.

| Name | Meaning |
|-|-|
| `front` | The distance of the first row's front edge. |
| `row_depths` | Each row's depth, from the front. |
| `eye_height` | The height of a spectator's eyes above their row's floor. |
| `eye_from_back` | How far the eyes are from their row's back edge. It's 0 by default. |
| `clearance` | How far a line has to pass above the **eyes** of each row in front (the "C value"). |
| `front_steps` | The heights that the first row's floor may have. It's `[0]` by default. |
| `steps` | The heights available from one row to the next. Each may be used any number of times. |
| `own_steps` | Optional, for a gangway. With `[{"row": 5, "steps": [600, 750]}]`, the step up to row 5 comes from that list in place of `steps`. |
| `max_runs` | Optional, from 1 to 20. The most runs of equal steps that the stand may have. |
| `railings` | Optional. Each stands on the ground at a `distance`, or on the front edge of a `row`, counted from 1. Its `height` is above what it stands on. |
| `roof` | Optional. The underside of its front edge, with its `height` above the pitch. The underside runs back from there at the same height, over the whole stand. An edge that's behind the back row's eyes but in front of the stand's back edge is refused. |
| `high_ball` | How far the ball is beyond the touchline, and how high. |

## A few runs of equal steps

A run is consecutive rows with equal steps. Row 1 and rows with their own steps are skipped, so equal steps on both sides of a gangway are one run. A step that comes back after a different one begins a new run.

With `max_runs`, you get the clear stand with the lowest back row that has no more runs than that. If none is clear, it clears as many rows from the front as the limit allows. NOTES.md says how ties are settled, and how the rows behind those are built. For test/cases/three_runs.json, which has 20 rows and a limit of 3, the report ends like this:

```text
Run  First row  Last row  Step  Count
  1          2         4   340      3
  2          5        11   400      7
  3         12        20   450      9

Most runs  Back row's floor
        1             10520
        2              8820
        3              8320
      any              7790

The back row's floor is 8320 mm above the pitch.
Every row is clear, and within the limit on runs no clear stand has a lower back row.
```

Count is the number of steps in the run, and that table is left out if there are no runs. The second table shows what you'd get by asking for each limit, or for none. If that stand is blocked, it gives its first blocked row, as in `blocked at row 9`.

## How high the roof has to be

    tmp/main --roof-height examples/club.json

`--roof-height` adds its advice and then a blank line to the report, after the row table and any sentences on blocked rows, and before any tables on runs. It changes nothing else.

| If | It says |
|-|-|
| there's no roof, or every row's eyes are in front of its edge | `No row is under a roof.` |
| the stand is clear | `For this stand, the roof can be as low as 5976 mm.` |
| it's blocked, and changing only the roof's height can give a clear stand | `For a clear stand, the roof has to be raised to 5976 mm.` |
| it's blocked whatever the roof's height | `For this stand, the roof can be as low as 5892 mm.`, or `has to be raised to` if the profile's roof is lower than that. A last line says `No roof height clears every row, so don't build to this one.` |

A height **for this stand** is the lowest roof that blocks no row of the stand that's printed, with its edge at the profile's distance. It's the height above the pitch at which the back row's line to the high ball passes the edge, rounded up to whole millimetres. It's never below the back row's eyes, so if the ball is lower than they are, it's their height instead.

A height **for a clear stand** is the lowest that gives one, within any `max_runs`. Run again with it to see that stand. With `max_runs` its steps may not be the ones that were printed, since the roof affects which stand is chosen.

If either height is less than 2000 mm above the back row's floor, in the stand that it's for, the next line says so, as in `That leaves only 1353 mm above the back row's floor.` That changes no height, verdict or exit code, and **nothing else checks headroom.**

## What's proved

These rules are about each row's two sight lines, to the touchline and to the high ball. **A clear row may have no room to stand up in.** A row counts as under the roof only if its eyes are at the roof's edge or behind it.

**The profile**
- A profile's JSON is read as it's written, and nothing but a profile is accepted. This rests on the JSON library's own claims.
- Once it's read, a profile is accepted exactly when its measurements fit together as NOTES.md says.
- The rows, railings, roof and ball are placed where the profile puts them, and only the rows that it names have their own steps.

**The stand**
- Every step comes from its row's list.
- The height that a row needs is rounded up, by less than 1 mm.
- Without `max_runs`, each row takes the lowest step that lets it see the touchline over the heads, floors and railings in front of that row. If no step does, it takes the tallest.
- Without `max_runs`, if any choice of steps clears every row, this stand does too, and none of its rows is higher than in that choice. The same goes for a choice that clears only the first few rows.
- With `max_runs`, the stand never has more runs than that, even if it's blocked.
- If any stand within that limit is clear, this one is too, and its back row is no higher. If none is, no stand within the limit clears more rows from the front.

**The table of rows**
- It has one line for each row, in order, with that row's real Step and Floor.
- A row is called clear exactly when both its lines pass over every row in front by the clearance, pass over every railing and floor edge on the way, and aren't above the roof. A fraction of a millimetre short is blocked.
- No line of a clear row passes through the stand or the roof, at any point.
- If every row is clear, the roof is above every floor that it's over, and isn't below the top of any railing that it's over.
- Each Spare is the real gap at the obstacle that's named beside it, rounded down by less than 1 mm.
- The touchline limit is the obstacle with the fewest whole millimetres to spare. So is the high ball limit, if that line is blocked. If it's clear, its limit is the tighter of the roof's two, or "nothing" if the row isn't under the roof.
- No gap on either line is less than the smallest Spare that the row shows.
- All the way from the roof's edge back to the eyes, each line has at least its own Spare under the roof.

**The rest of the report**
- Every railing that blocks a line has a sentence with its name, the row, the line and the real gap.
- With `max_runs`, the table of limits has a line for each limit up to yours, and one for `any`. Each gives the back row's floor, or else the first blocked row, of the stand that you'd get by asking for that limit.
- The two closing lines are true. If they say that no choice of steps clears rows 1 to 5, then none does, within `max_runs` if it's given, and this stand clears rows 1 to 4.
- A roof height "for this stand" is the lowest, in whole millimetres, that blocks no line of the printed stand.
- That height is where the back row's line to the high ball passes the edge, rounded up, or that row's eyes if the ball is lower than they are.
- It comes with "can be as low as" exactly when the profile's roof is at least that high. "No row is under a roof" is said exactly when none is.
- A blocked stand with a row under the roof gets either a height "for a clear stand" or the warning that no roof height clears every row. A clear stand gets neither.
- A height "for a clear stand" is above the profile's, and is one that a profile may have. With only the roof's height changed, every row is clear at that height or any higher, and some row is blocked at any lower.
- If you're told that no roof height clears every row, none that a profile may have does.
- Either height is followed by the line on headroom exactly when it's less than 2000 mm above the back row's floor, and that line gives the real gap. For a height "for a clear stand", it's the floor that you get by running again with it.
- `--roof-height` adds its advice and a blank line, and changes nothing else in the report, the drawing or the exit code.
- Choosing the heights, checking them and writing the report can't overflow or panic.

**The command**
- For an accepted profile it prints the drawing and the report, and nothing else. It exits with 0 if every row is clear, with 1 if no choice of steps (within any `max_runs`) would clear them all, and with 3 if the write fails. This supposes that the drawing doesn't panic.
- It exits with 2 if the profile can't be read or is refused.

The proofs cover what's in each table's cells and the text that's handed to standard output, but not the library that lines up the columns.

To see exactly what these rules mean, read the definitions that the claims use: a profile that fits in src/fit.stet, a clear view in src/visibility.stet, a gap in src/room.stet, a true report in src/meaning.stet, and a stand's runs in `run_steps` in src/runs.stet. They're written apart from the code that they judge.

## What's only tested

- The drawing, including that it doesn't panic. The tests read it back by its key, on random profiles with no own steps or limit on runs. They check each eye's place and verdict, that both dotted lines are the named row's, and that floors, railings and the roof are drawn just where they'll be built.
- The other sentences that say why a row is blocked, the order of them all, that nothing else gets a sentence, and which limit is named in a tie.
- With `max_runs`, which stand is taken in a tie, which way of clearing the most rows is taken if none clears them all, and which steps the rows behind those get.
- The table of runs, and where the two tables on runs and the advice on the roof height come in the report.
- That the JSON's names, defaults and ranges are the ones given here and in NOTES.md, and which railing names are allowed. Ranges and names are checked at run time, as each value is read.
- The command line, that the profile comes from the file that it names, the wording of each refusal, and that a write which really fails is noticed.

The tests also run the command on random profiles, and compare its whole report and exit code with a plain model and a search through every possible stand, with `--roof-height` and without. Those profiles have one to six rows, up to four railings, a roof or none, and lengths from a few millimetres to nearly 1,000 km. Some have deep rows close to the touchline, whose own floors get in the way, and some have a roof at about the height of the eyes. Some have rows with their own steps or a limit on runs, and for that limit there are also profiles of up to seven rows whose stands often tie. Another test edits the profile to the roof height that it was given, and to a millimetre less, and runs the command again. A script runs the built tool on 10,000 rows, with a limit and without, and checks that 300 rows, 100 step heights and 20 runs take two seconds at most.
