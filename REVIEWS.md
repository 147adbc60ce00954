# Reviews

## 2027-01-09, at 1ccef03

**No bug was found in the program.** One piece of advice in README.md was wrong (question 1).

### What was tried
- 38,000 random profiles of one to seven rows, against a separate model that was written from README.md and NOTES.md, with exact fractions and a search through every stand. They had ties, own steps, railings, limits on runs and lengths up to hundreds of kilometres. Every table, reason for a blocked row, roof height and exit code agreed, and `--roof-height` added only its sentence. On 5,000 more, the drawing's eyes and named row agreed with the table.
- Files that were empty, cut short, doubled, deeply nested, in UTF-16 or reached through a link or pipe; null, repeated and out-of-range values; railing names in other alphabets; wrong command lines; a full or closed output; and the program piped into itself.
- Taking the roof height that's given and running again with it, from 220 roof heights on three profiles, with 1 to 3 runs.
- Large profiles with 20 runs. With 100 step heights, 300 rows take half a second at most, and 10,000 rows take 3 s, or up to 21 s if half have their own steps. With 1,000 heights, 10,000 rows take 7 s and 1.8 GB, and 300 rows that each have their own 1,000 take 42 s. No club would have those.

### For the owner to decide
Each of these follows the ticket or NOTES.md, but could hurt a club.

1. **With `max_runs`, should a blocked stand be given a roof height with no warning?** It can be too low for any clear stand, and the report can hide that the roof is the trouble. Take test/cases/three_runs.json with `"max_runs": 1` and `"roof": {"distance": 4500, "height": 12200}`.
   - It says `the roof has to be raised to 12587 mm`.
   - With that roof it says `can be as low as 12587 mm`, but row 20 is still blocked. The only reason given is that it's 3 mm short over the heads in row 19.
   - Yet raising the roof to 12719 mm clears every row, since that makes room for a taller step. README.md said that raising the roof couldn't help such a row, and only warned that the new stand might need less.
   - The height can also be too high. examples/club.json with `"max_runs": 2` and a roof 3000 mm high is told 6693 mm, where 6356 mm gives a clear stand.
2. **Should the roof height leave room for heads?** It's meant for the builder, but can be lower than the spectators. For examples/club.json with the roof's edge at a distance of 11000, it says `can be as low as 4453 mm`. That's 1353 mm above the back row's floor, and with that roof every row is called clear. With the edge at 4500 and a ball 10000 out and 3000 up, it's 4300 mm, exactly at that row's eyes. This bears on the open question in NOTES.md.
3. **Should a roof that runs into the stand be refused?** For examples/club.json with `"roof": {"distance": 11651, "height": 3000}`, the roof begins over the back row, 1 mm behind its eyes, and is 100 mm below its floor. The program says `No row is under a roof` and `Every row is clear`, and exits with 0. At a distance of 11650, the eyes are reported as 1300 mm above the roof. Nor is the roof compared with the tops of railings.
