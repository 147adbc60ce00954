# Reviews

The owner has since settled questions 1 to 6 below. README.md and NOTES.md say what holds now.

## 2027-01-09, at 1ccef03

**No bug was found in the program.** One piece of advice in README.md was wrong (question 1).

### What was tried
- 38,000 random profiles of one to seven rows, against a separate model that was written from README.md and NOTES.md, with exact fractions and a search through every stand. They had ties, own steps, railings, limits on runs and lengths up to hundreds of kilometres. Every table, reason for a blocked row, roof height and exit code agreed, and `--roof-height` added only its sentence. On 5,000 more, the drawing's eyes and named row agreed with the table.
- Files that were empty, cut short, doubled, deeply nested, in UTF-16 or reached through a link or pipe; null, repeated and out-of-range values; railing names in other alphabets; wrong command lines; a full or closed output; and the program piped into itself.
- Taking the roof height that's given and running again with it, from 220 roof heights on three profiles, with 1 to 3 runs.
- Large profiles with 20 runs. With 100 step heights, 300 rows take half a second at most, and 10,000 rows take 3 s, or up to 21 s if half have their own steps. With 1,000 heights, 10,000 rows take 7 s and 1.8 GB, and 300 rows that each have their own 1,000 take 42 s. No club would have those.

### For the owner to decide
Each of these follows the ticket or NOTES.md, but could hurt a club.

1. **With `max_runs`, should a blocked stand be given a roof height with no warning?** It can be too low for any clear stand, and the report can hide that the roof is the trouble. Take test/cases/three_runs.json with `"max_runs": 1` and `"roof": {"distance": 4500, "height": 12200}`.
   - It says `the roof has to be raised to 12587 mm`.
   - With that roof it says `can be as low as 12587 mm`, but row 20 is still blocked. The only reason given is that it's 3 mm short over the heads in row 19.
   - Yet raising the roof to 12719 mm clears every row, since that makes room for a taller step. README.md said that raising the roof couldn't help such a row, and only warned that the new stand might need less.
   - The height can also be too high. examples/club.json with `"max_runs": 2` and a roof 3000 mm high is told 6693 mm, where 6356 mm gives a clear stand.
2. **Should the roof height leave room for heads?** It's meant for the builder, but can be lower than the spectators. For examples/club.json with the roof's edge at a distance of 11000, it says `can be as low as 4453 mm`. That's 1353 mm above the back row's floor, and with that roof every row is called clear. With the edge at 4500 and a ball 10000 out and 3000 up, it's 4300 mm, exactly at that row's eyes. This bears on the open question in NOTES.md.
3. **Should a roof that runs into the stand be refused?** For examples/club.json with `"roof": {"distance": 11651, "height": 3000}`, the roof begins over the back row, 1 mm behind its eyes, and is 100 mm below its floor. The program says `No row is under a roof` and `Every row is clear`, and exits with 0. At a distance of 11650, the eyes are reported as 1300 mm above the roof. Nor is the roof compared with the tops of railings.

## 2027-01-09, at a16a1b4

**No bug was found.** This review looked where the one above didn't, and its three questions are still open.

### What was tried
- Stands of a real size: 2,000 random profiles of 8 to 36 rows, with gangways, railings, and unsorted or repeated steps. Nearly all had a limit on runs, 533 were blocked, and 672 had four runs or more. A separate model kept every floor that each row could reach, and settled ties and the rows behind a blocked one by the ticket on runs. Every table, sentence on a blocked row, roof height and exit code agreed. So did the drawing's eyes, floors and named row, which the project's random tests don't read back for such profiles.
- The rules of the closed tickets, against NOTES.md and the code, and all 23 given cases through the built tool.
- Input typed at a terminal, a named pipe that's written to late, a writer or a reader that stalls for over two minutes, non-blocking pipes, and signals while the report is being written. A killed run never exits with 0 or 1, and a report that's cut short by a limit on file size exits with 3.
- Twenty odd file names, paths with `..`, a byte-order mark, Windows line endings, an empty environment, and wrong forms of `--roof-height`. Row numbers at the ends of 64 bits, values of the wrong type, and railing names with invisible characters or that resemble other limits.
- A rail on every row, with 20 runs: 80 or 300 rows, with a step for each millimetre from 100 to 700, take half a second at most. 50,000 rows with no limit on runs take 23 s, but no club would have those.

### For the owner to decide
None of these breaks a ticket or NOTES.md, but each could mislead a club. The inputs are changes to examples/club.json.

4. **Should a blocked stand's roof height carry a warning without `max_runs` too?** README.md's "don't build to a blocked stand's height" is only for `max_runs`, but curing any blockage can change the stand.
   - Take 550 out of `steps`. Row 5 is blocked by heads, and it says `the roof can be as low as 5892 mm`. Put 550 back to cure that, and the roof needs 5976 mm.
   - Make the hoarding 1300 high. It says `the roof has to be raised to 6651 mm`, and blames the roof for row 8. With the hoarding back at 900, the profile's roof is 524 mm higher than it needs to be.
5. **With `max_runs`, should a blocked stand have as few blocked rows as it can?** With `"max_runs": 1`, it takes steps of 350 and says `Blocked rows: 4 of 8`. Steps of 450, from the same list and within the same limit, block only row 5. Both clear rows 1 to 4, and the ticket then prefers the lower floors. A club that could give up one row, as a gangway, isn't told that it can keep the other seven.
6. **Should every railing that blocks a row be named?** Only the worst one is. Make the hoarding 1300 high, and add `{"name": "fence", "distance": 4800, "height": 1700}`. The report says that row 1's line is 185 mm below the top of the hoarding, and never mentions the fence. Lower the hoarding to 900, and row 1 is still blocked, 171 mm below the top of the fence.

Two smaller things: a railing that's named "the fence" is printed as `the the fence`, and a Hebrew name with an invisible right-to-left mark (U+200F) is refused as not printable.
