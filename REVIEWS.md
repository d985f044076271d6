# Reviews

## 2027-01-09, at d21c463
**No bug found.**

### For the owner to decide
README.md or NOTES.md names each of these, so none counts as a bug. But each could hurt a party.

1. **A map that's cut short can hide a dangerous rapid.** A writer saved `Lake > Mill, 6 km, rapid 1` and `Mill > Sea, 4 km`, and paused for a second before it added `, rapid 5`. Meanwhile, `trip MAP Lake Sea` named the class I rapid as the hardest, with exit code 0 and no warning. The first 18 lines of maps/heron.txt are accepted too, and having lost their campsites, refuse Loon Lake to Harbor at 25 km a day. Should a map have to end with a line break, or an `end` line?
2. **A first limit can make day 1 longer than `--day`, even if it looks short.** `trip maps/heron.txt Harbor 'Old Mill' --day 6h --first 20km --pace 6/2.5/1` opens with 8 h on the water, since it's upstream. Without `--first`, day 1 is 2 h 24 min. This is the open question in NOTES.md, and with limits of different kinds it can happen by accident. Should day 1 keep to both limits?
3. **A campsite just off the route is ignored.** With `A > Fork, 10 km`, `Fork > B, 10 km`, `Isle > Fork, 100 m` and `Isle, camp`, A to B is refused at 15 km a day because "the campsites are too far apart". Two days of 10.1 km would do it. Should the refusal say that it only looked along the route?
4. **A party can't spend its first night at the put-in.** `trip maps/heron.txt 'Loon Lake' Harbor --day 8h --first 1h --pace 6/2.5/1` is refused, though Loon Lake is a campsite. The ticket shows this very refusal, so it's probably wanted.

### What I tried
- **Answers.** About 1.3 million trips on 7,000 generated maps of 2 to 30,000 landings matched a separate model, byte for byte and in exit code. It walks every reach, times it in exact fractions, and finds even days by dynamic programming. The trips had limits at and just under a stretch's length or time, first limits of both kinds, paces, ties, deltas and reaches of the greatest length. `paths` listed every reach once, and on the small maps took the heaviest branch.
- **Odd text.** Landings named `pace`, `first 5 km` or `camp`, names on both sides of 27 bytes and not in ASCII, comments that look like reaches, Windows files, a map given twice, and 45 odd spellings of limits and paces. Nothing panicked in 6,000 runs with a damaged map and damaged trips.
- **Size.** Two million campsites at the greatest length, a fork with two million branches, a million names that differ in only a few bytes, a name of 30 MB and a line of 200 MB. None took over 2.5 s.
- **Files and pipes.** A map through a link or a pipe, and one rewritten or renamed over while it was read, whose versions were never mixed. `trips` a line at a time, on one core, at a terminal, piped into itself and appending to its own input. A full disk and closed streams, which gave exit code 2.
