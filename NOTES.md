# Notes

## Open questions
- **What should a club be told if only a roof more than 1,000 km up would clear its stand?** A profile can't have that height, so running again with it would break rule 12. It's told that no roof height clears every row.

## Rules that always hold
1. If my row is called clear, my lines to the touchline and the high ball clear every row in front by the required amount, and every railing, and never pass through the stand itself. A fraction of a millimetre short is short.
2. If the roof hides the touchline or the high ball from me, my row is never called clear. If it's called clear, neither of my lines is above the roof at any point from its edge back to my eyes.
3. No height is rounded down into an obstruction, and I'm never told that I have more room than I do, under the roof or anywhere else.
4. Every step of the stand comes from its row's list: `front_steps` for row 1, its `own_steps` if it has them, and otherwise `steps`.
5. If those steps can give everyone a clear view, within `max_runs` if it's given, the club gets such a stand. Without `max_runs`, no other has any row lower. With it, no other within the limit has a lower back row.
6. A profile that's written as README.md describes, and keeps the rules below, is never refused.
7. The section agrees with the table. Each eye shows its own row's verdict, both dotted lines belong to the row that the key names, and nothing is drawn that won't be built.
8. My stand never has more runs than I allowed, even when it's blocked.
9. Each line of the table of limits is what I'd get by asking for that limit.
10. A roof height that I'm given "for this stand" is for the stand that's printed, with `max_runs` or without.
11. Asking for the roof height changes nothing else: I get the same stand, section, tables and exit code.
12. If I'm given a height "for a clear stand" and run again with just that change, every row is clear. With a millimetre less, some row is blocked.
13. If I'm told that no roof height clears every row, none does.
14. Every railing that blocks one of my lines is named.

## Other rules
- Clearance is the C value, measured straight up from the eyes of each row in front. So it has to include the top of the head, and a clearance of 0 accepts a line through someone's eyes.
- Clearance doesn't apply to railings, floors or the roof. A line that exactly touches one of them is clear.
- A clear line to the high ball shows only the roof, or "nothing", even if it passes closer to heads, a railing or a floor. Those always have at least the touchline's Spare.
- Without `max_runs`, each row takes the lowest step that lifts it over what's in front, or the tallest if none does. The rows behind a blocked one are still built and checked.
- A row is raised to see the touchline even if the roof then hides its high ball, or is below its eyes.
- With `max_runs`, a tie between clear stands goes to the one with the fewest runs, and then to the lower floor in the last row where they differ.
- If no stand within `max_runs` is clear, as many rows from the front are cleared as the limit allows. Those are chosen by the fewest runs, and then by the lower floor in the last row where they differ.
- Behind those rows, row 1 and rows with their own steps are chosen as they are without `max_runs`, and all the others share one step. If no run is left, it's the last run's. Otherwise it's the lowest that lifts all of those others over what's in front, or the tallest if none does. If that's the last run's step too, they're part of that run.
- Railings are solid, so nobody sees through or under one.
- A floor that's level with the pitch has no edge, so it's never named as a limit.
- The roof doesn't limit a row whose eyes are in front of its edge, even if they're higher than it.
- The sentences on a blocked line come in the order heads, railings, floor edge, roof edge.
- A row whose eyes are above the roof gets one sentence on that, after any others that it has, including those on the roof edge.
- A railing on the ground has to be behind the touchline, and no further back than the stand's front.
- A railing has either a `distance` or a `row` that the stand has, and never both. Its name is one line of printable text that isn't blank. A name with nothing but spaces and Unicode's default ignorable characters is blank.
- There has to be a row, and a height in each of `steps` and `front_steps`, and in each list of `own_steps`. That goes for `steps` even if no row uses it.
- Own steps can't be for row 1, for a row that the stand doesn't have, or twice for one row. They may be listed in any order.
- Each row has to be deeper than `eye_from_back`, and `front` and `eye_height` can't be 0.
- A roof's edge can't be behind the back row's eyes but in front of the stand's back edge, whatever its height.
- No length is negative, so a sunken front row is refused, and so is a roof that reaches past the touchline.
- To keep the arithmetic exact, no length may pass 1,000 km. Nor may the stand's back edge, or the tallest step in any list times the number of rows.
- A profile with an unknown or repeated name is refused. So is a number with a point or an exponent, even `90.0`.
- If two limits have the same whole millimetres to spare, the table names the first in the order heads, railing, floor edge, roof edge, roof at the eyes. Of two rows it's the nearer, and of two railings the one that's listed later.
- Where several rows share a character in the drawing, it shows as blocked if any of them is.
