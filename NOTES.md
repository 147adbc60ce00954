# Notes

## Open questions
There are none.

## Rules that always hold
1. If my row is called clear, my lines to the touchline and the high ball clear every row in front by the required amount, and every railing. They never pass through the stand itself, and aren't above the roof at any point from its edge back to my eyes. A fraction of a millimetre short is short.
2. No height is rounded down into an obstruction, and I'm never told that I have more room than I do, under the roof or anywhere else.
3. Every step of my stand comes from its row's list, and the stand never has more runs than I allowed, even when it's blocked.
4. If any such stand gives everyone a clear view, I get one that does. Without `max_runs`, no other has any row lower. With it, no other has a lower back row.
5. A profile that's written as README.md describes, and keeps the rules below, is never refused.
6. The section agrees with the table. Each eye shows its own row's verdict, both dotted lines belong to the row that the key names, and nothing is drawn that won't be built.
7. Every railing that blocks one of my lines is named.
8. Each line of the "Most runs" table is what I'd get by asking for that many.
9. Advice on the roof's height is true, and asking for it changes nothing else. A height "for this stand" is for the stand that's printed. If I run again with a height "for a clear stand", every row is clear, and with a millimetre less some row is blocked. If I'm told that no roof height clears every row, none that a profile may have does.

## Other rules

### Sight lines
- Clearance is measured straight up, and has to include the top of the head. A clearance of 0 accepts a line through someone's eyes.
- Clearance doesn't apply to railings, floors or the roof. A line that exactly touches one of them is clear.
- Railings are solid, so nobody sees through or under one.
- A row is under the roof if its eyes are at the edge's distance or further back. The roof doesn't limit any other row, even one that's higher than it.

### Choosing the stand
- Without `max_runs`, each row takes the lowest step that lets it see the touchline over what's in front, or the tallest if none does. It's raised even if the roof then hides its high ball, or is below its eyes. The rows behind a blocked one are still built and checked.
- A step that comes back after a different one begins a new run.
- With `max_runs`, a tie goes to the stand with the fewest runs, and then to the lower floor in the last row where they differ. If no stand is clear, the same goes for the ways of clearing the most rows from the front.
- Behind those rows, row 1 and rows with their own steps are chosen as they are without `max_runs`, and all the others share one step. If no run is left, it's the last run's. Otherwise it's the lowest that lifts all of those others over what's in front, or the tallest if none does. If that's the last run's step too, they're part of that run.

### The report
- If two obstacles have the same whole millimetres to spare, the table names the first in the order heads, railing, floor edge, roof edge, roof at the eyes. Of two rows it's the nearer, and of two railings the one that's listed later.
- A clear line to the high ball may pass closer to heads, a railing or a floor than its Spare says, but it always has at least the touchline's Spare there.
- A row's own floor edge can limit it. A floor that's level with the pitch has no edge, so it's never named.
- The roof limits a line in two places: at the `roof edge`, and as `roof at the eyes`, whose Spare is the roof's height less that of the eyes.
- The sentences on a blocked line are on the worst heads, each railing in the profile's order, the worst floor edge and the roof edge, in that order. A row whose eyes are above the roof gets one sentence on that, after all its others.
- The row table is followed by those sentences, any roof advice, the tables on runs and the closing lines, with a blank line between each part and the next. The table of runs is left out if there are none.
- A roof height "for this stand" is where the back row's line to the high ball passes the edge, rounded up, or that row's eyes if the ball is lower than they are. It comes with "can be as low as" if the profile's roof is at least that high, and otherwise with "has to be raised to".
- The line on headroom comes straight after a roof height, and is measured in the stand that the height is for.
- If only a roof above 1,000 km would clear a stand, the club is told that no roof height clears every row.
- Where several rows share a character in the drawing, it shows as blocked if any of them is.

### What a profile may have
- A profile with an unknown or repeated name is refused. So is a number with a point or an exponent, even `90.0`.
- No length is negative, so a sunken front row is refused, and so is a roof that reaches past the touchline.
- To keep the arithmetic exact, no length may pass 1,000 km. Nor may the stand's back edge, or the tallest step in any list times the number of rows.
- There has to be a row, and a height in each of `steps` and `front_steps`, and in each list of `own_steps`. That goes for `steps` even if no row uses it.
- Each row has to be deeper than `eye_from_back`, and `front` and `eye_height` can't be 0.
- Own steps can't be for row 1, for a row that the stand doesn't have, or twice for one row. They may be listed in any order.
- A railing has either a `distance` or a `row` that the stand has, and never both. On the ground, it has to be behind the touchline, and no further back than the stand's front.
- A railing's name is one line of printable text that isn't blank. A name with nothing but spaces and Unicode's default ignorable characters is blank.
- A roof's edge can't be behind the back row's eyes but in front of the stand's back edge, whatever its height.
