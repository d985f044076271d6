# Reviews

## 2027-01-09, at d21c463
**No bug found.**

### For the owner to decide
README.md or NOTES.md names each of these, so none counts as a bug. But each could hurt a party.

1. **A map that's cut short can hide a dangerous rapid.** A writer saved `Lake > Mill, 6 km, rapid 1` and `Mill > Sea, 4 km`, and paused for a second before it added `, rapid 5`. Meanwhile, `trip MAP Lake Sea` named the class I rapid as the hardest, with exit code 0 and no warning. The first 18 lines of maps/heron.txt are accepted too, and having lost their campsites, refuse Loon Lake to Harbor at 25 km a day. Should a map have to end with a line break, or an `end` line?
2. **A first limit can make day 1 longer than `--day`, even if it looks short.** `trip maps/heron.txt Harbor 'Old Mill' --day 6h --first 20km --pace 6/2.5/1` opens with 8 h on the water, since it's upstream. Without `--first`, day 1 is 2 h 24 min. This is the open question in NOTES.md, and with limits of different kinds it can happen by accident. Should day 1 keep to both limits?
3. **A campsite just off the route is ignored.** With `A > Fork, 10 km`, `Fork > B, 10 km`, `Isle > Fork, 100 m` and `Isle, camp`, A to B is refused at 15 km a day because "the campsites are too far apart". Two days of 10.1 km would do it. Should the refusal say that it only looked along the route?
4. **A party can't spend its first night at the put-in.** `trip maps/heron.txt 'Loon Lake' Harbor --day 8h --first 1h --pace 6/2.5/1` is refused, though Loon Lake is a campsite. The ticket shows this very refusal, so it's probably wanted.

### What I tried
- **Answers.** About 1.3 million trips on 7,000 generated maps of 2 to 30,000 landings matched a separate model, byte for byte and in exit code. It walks every reach, times it in exact fractions, and finds even days by dynamic programming. The trips had limits at and just under a stretch's length or time, first limits of both kinds, paces, ties, deltas and reaches of the greatest length. `paths` listed every reach once, and on the small maps took the heaviest branch.
- **Odd text.** Landings named `pace`, `first 5 km` or `camp`, names on both sides of 27 bytes and not in ASCII, comments that look like reaches, Windows files, a map given twice, and 45 odd spellings of limits and paces. Nothing panicked in 6,000 runs with a damaged map and damaged trips.
- **Size.** Two million campsites at the greatest length, a fork with two million branches, a million names that differ in only a few bytes, a name of 30 MB and a line of 200 MB. None took over 2.5 s.
- **Files and pipes.** A map through a link or a pipe, and one rewritten or renamed over while it was read, whose versions were never mixed. `trips` a line at a time, on one core, at a terminal, piped into itself and appending to its own input. A full disk and closed streams, which gave exit code 2.

## 2027-01-09, second review, at 27dabe5
**One minor bug.** It takes an unusual writer. I found no wrong answer from a map that stays still.

### Bug: a map that's rewritten through a memory mapping can have its versions mixed
**Input.** Run this writer, which switches a map between two versions of the same size twice a second:

    import mmap, time
    a, b = ("".join(f"L{i} > L{i+1}, {k} km\n" for i in range(10**6)).encode() for k in (1, 2))
    f = open("map", "w+b"); f.write(a); f.flush(); m = mmap.mmap(f.fileno(), 0)
    for v in [b, a] * 20: m[:] = v; time.sleep(0.5)

Once the map is there, run `trip map L0 L1000000` over and over until the writer ends.

**The right answer** is a distance of 1000000 km or 2000000 km, or a refusal because the map keeps changing. README.md says that a map that's rewritten while it's being read "is read again, and its versions aren't mixed". Neither exception in NOTES.md fits, since the changes are half a second apart, and the writer doesn't pause within one.

**What it did.** 10 of 369 runs gave a distance that's in neither version, such as 1917629 km, with exit code 0 and no warning. With `f.seek(0); f.write(v); f.flush()` in place of `m[:] = v`, none of 284 did.

### For the owner to decide
These are besides the four above. README.md or NOTES.md names each rule, so none counts as a bug.

1. **Any portage hides a class III rapid.** `trip maps/heron.txt 'Otter Pond' Harbor` names a 0.65 km portage as the hardest. Nothing tells the party that one of its two rapids is class III, and a portage of 1 m would hide it too. Should a summary name both the hardest rapid and the longest portage?
2. **A line of `trips` that's cut short can lose its first limit.** A file held `Loon Lake, Harbor, 30 km`, and a second later its writer added `, first 10 km`. Meanwhile, `trips maps/heron.txt < FILE` planned 27.7 km for day 1, with exit code 0. Should a last line with no line break get a warning?
3. **A running `trips` never sees a new map.** I left it open on `Lake > Mill, 6 km, rapid 1`, saved the map with `rapid 5`, and asked again. It still said class I. At a desk it may be open all day, so should it say that the map has changed?
4. **A plan can be one that nobody could paddle.** `trip maps/heron.txt Harbor 'Loon Lake' --day 70km --pace 6/2.5/1` plans one day of 27 h 43 min. With `A > B, 5 km, rapid 6`, B to A at that pace goes up the class VI rapid in 2 h. Both show the facts, and exit with 0. Should either be refused?
5. **An invisible character makes a different landing.** Join two files with `cat`, and any byte-order mark of the second becomes part of its first name. Add such a file with `Moose Pond > Old Mill, 9 km` to maps/heron.txt, and `paths` lists Moose Pond, but `trip` says that there's no such landing. With `The Forks > Old Mill, 9 km, rapid 5` instead, the loop isn't refused, and that trip has 0 rapids. A no-break space after `The Forks` does the same. Should such names be refused?

### What I tried
- **Bad maps.** All 9,529 patterns of up to four reach and campsite lines, and 1,500 maps of 3,000 to 40,000 landings with up to two lines dropped, repeated, rewired or spoiled. Each refusal and its line number matched a separate model, and `paths` gave back just the reaches of each good map.
- **"Stays as it is, and as fast."** The benchmark's three million trips gave the same bytes as at 39cce70, before the ticket, with and without a pace. The times were the same within this machine's noise, there and past a million campsites.
- **Another program as the caller.** 1.2 million good and bad lines in bursts that end within a line, over pipes and sockets, blocking or not, on one to four cores, with the program stopped and continued. Every answer and error came in order, without waiting for more input. Signals ended it at once, whether idle, busy or blocked.
- **The command line.** Options repeated (the last wins), empty, misplaced or misspelled, names that look like options, and arguments that aren't UTF-8. Input from the middle of a file or from a folder, UTF-16 and CR-only maps, and misplaced or doubled first limits.
- **Load.** 4 GB of answers to a reader that starts late, in 130 MB of memory. Two million bad lines, a hundred million blank ones, a million different portages and ten million copies of one reach. With too little memory or too few open files, it stopped with a message and no answer.
- **Ordinary rewrites at the same size,** in one write or many, against three readers at once. None of 11,900 runs mixed two versions.
