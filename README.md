# river

Summarizes a canoe trip between any two landings of a branching river system, names its hardest obstacle, and divides it into days that end at campsites. Given a party's pace, it says how long the trip takes and evens out the days.

    $ stet build -o tmp/river
    $ tmp/river trip maps/heron.txt 'Loon Lake' 'Otter Pond' --day 25km
    Loon Lake to Otter Pond
      distance    47.5 km
      downstream  27.7 km
      upstream    19.8 km
      reaches     6
      campsites   4
      rapids      4
      portages    2
      carried     0.42 km
      hardest     class III rapid between Cedar Bend and Slate Ledge
      day 1       18.5 km to Three Pines
      day 2       22.7 km to Cedar Bend
      day 3       6.3 km to Otter Pond

Without `--day` there's just the summary. With `--day 12km`, the days above give way to this:

      no plan     the campsites are too far apart for 12 km a day
      too far     13.5 km from The Forks to Cedar Bend

`trips` answers each line of its input as it arrives. A line is `FROM, TO`, or `FROM, TO, LIMIT` to plan the days. In full, it's `FROM, TO[, LIMIT[, first LIMIT]][, pace 6/2.5/1]`. `paths` lists the heavy paths.

    printf 'Harbor, Old Mill\nLoon Lake, Harbor, 30 km\n' | tmp/river trips maps/heron.txt
    tmp/river paths maps/heron.txt

The exit code is 1 if campsites are too far apart, and 2 for any other problem with the input or output.

## Saving the map while `trips` is open
A line that's sent after the map has been saved, in place or by a rename, is answered from the saved map. If that map is bad or gone, `trips` says why and stops with exit code 2. Line numbers and the highest exit code carry on across a save. If the trips come from a file, or the map from a pipe, the map is read once.

A save that changes neither the map's size nor its times may be missed. That can happen to one that's made through a memory mapping, or within the same tick of the disk's clock as the one before. `touch` the map to have it read again.

## Hours and even days
A pace is three speeds in km/h: downstream, upstream and carrying. Each is from 0.1 to 30, with one decimal at most. With one, the summary gains a `time` line, and each day or stretch that's too far ends with its own time.

    $ tmp/river trip maps/heron.txt 'Loon Lake' 'Otter Pond' --day 8h --pace 6/2.5/1
    ...
      carried     0.42 km
      time        12 h 49 min
      hardest     class III rapid between Cedar Bend and Slate Ledge
      day 1       27.7 km to The Forks, 4 h 43 min
      day 2       13.5 km to Cedar Bend, 5 h 35 min
      day 3       6.3 km to Otter Pond, 2 h 32 min

A portage goes at the carrying speed, and the rest of its reach at the downstream or upstream speed. Rapids add nothing. Times are exact, and each is rounded up to a minute as it's printed, so the days may add up to slightly more than the total.

With a pace, the limit may be a length or a time: `6h`, `6.5h`, `390min` or `6h30min`, with optional spaces between the parts. It has to come to whole minutes, from 1 min to 24 h. Either way, the plan has the fewest days. Of those plans it has the quickest longest day, and then the farthest first night, second night and so on.

`trips` takes `--pace` too. A line may end with its own, which wins for that line:

    Loon Lake, Otter Pond, pace 6/2.5/1
    Loon Lake, Otter Pond, 6 h 30 min, pace 5/2/1

## A limit for the first day
`--first LIMIT` gives day 1 a limit of its own, which it keeps to as well as `--day`. It's a length or a time, and needn't be of the same kind as `--day`. One that's looser isn't an error, and changes no day. It needs a `--day`, and a pace if it's a time. The days are chosen by the same rules.

    $ tmp/river trip maps/heron.txt 'Loon Lake' Harbor --day 6h --first 3.5h --pace 6/2.5/1
    ...
      day 1       18.5 km to Three Pines, 3 h 11 min
      day 2       29.6 km to Miller's Ferry, 5 h 29 min
      day 3       20 km to Harbor, 3 h 20 min

A refusal gives both limits, whichever was in the way. It names every stretch that's over the day's limit, and the one from the start if it's over either:

      no plan     the campsites are too far apart for 8 h a day and 1 h on the first
      too far     7.5 km from Loon Lake to Beaver Dam, 1 h 21 min

A line of `trips` gives it after the day's limit and before any pace, for that line alone:

    Loon Lake, Harbor, 25 km, first 10 km
    Loon Lake, Harbor, 6h, first 3.5h, pace 6/2.5/1

## The map
It has a line for each reach and each campsite, in any order. [maps/heron.txt](maps/heron.txt) is a whole one.

    # The water runs the way that the arrow points.
    Loon Lake > Old Mill, 6.5 km, rapid 2, portage 400 m
    Old Mill > Harbor, 12 km
    Old Mill, camp

A length is in `km` or `m`. A reach may have a rapid, of class 1 to 6, and a portage, which is part of its length. Rivers may join, and may split as in a delta, but every landing has to be connected and there can be no loop.

A byte-order mark that begins a line of a map or of `trips` is ignored, so files can be joined. Otherwise a map is refused if a name holds any Unicode space but the plain one, or one of the invisible characters U+00AD, U+200B, U+200E, U+200F, U+2060 and U+FEFF. Comments may hold them, and there may be tabs around a name. Other names that look alike are still different landings, such as a Latin and a Cyrillic `A`, or an `é` that's one character and one that's two. So a loop that's closed through such a name isn't noticed.

From easiest to hardest, obstacles rank as rapids of class I and II, then portages by length, then rapids of class III to VI.

## How it works
The system is cut into heavy paths, each of which takes the branch with the most landings at every fork, and each path is laid out in consecutive array positions (`src/heavy_paths.stet`). Any trip is then at most about 2 log₂ n ranges of those arrays, and stepping along them finds where its two ends' ways to the root meet. Packed sums give the distances, and bit vectors count the rapids, portages and campsites, from the root to each end and to that meeting. Running maximums and one range maximum give the hardest obstacle (`src/river.stet`).

The days of most trips come from a list of their campsites (`src/stop_list.stet`). On a trip with over 1,000 campsites or a first limit, or longer than 4,294,967 km, the end of each day is found by a binary search instead (`src/days.stet`).

A time comes from the same sums, and one more that tells which way each portage is traveled. It's counted in ticks that divide both a minute and the time of each meter, so nothing is rounded (`src/paces.stet`). For even days, all of the trip's campsites are listed with their times, and a binary search finds the least time that the days can be held to without there being more of them (`src/even_days.stet`).

A large map and the input of `trips` are both read in blocks, on all cores. Trips are answered 64 at a time, so that their waits for memory overlap (`src/batch.stet`). A line with a pace, a first limit, a byte-order mark, unusual spacing, or a name of over 27 bytes, takes a slower way to the same answer.

A map is also read just before and just after it's parsed, and is only used if all three readings have the same checksum (`src/map_file.stet`).

## Speed
`bench/make_load.py` writes a map of a million landings, and three million trips whose answers come to 1.2 GB. On four cores, `trips` reads that map in about 0.08 s, and finishes in 0.25 to 0.35 s and 75 MB if its output is discarded. Writing to a file or a pipe makes that 0.35 to 0.6 s, or more if the system is slow to take it.

With `--pace`, the same trips take about 3 s. Even days take time in proportion to the campsites that a trip passes: at most about 1 s and 175 MB for a million, including reading the map.

`src/main.counts` is a profile that the compiler uses, and saves about 4%. Take it again after changing the busiest code:

    mkdir -p tmp/load && python3 bench/make_load.py tmp/load 1000000 300000
    stet build --profile -- sh -c 'tmp/main trips tmp/load/map < tmp/load/trips > /dev/null; true'

## What's proved
These hold for every summary and plan that `trip` or `trips` works out. A trip's *stops* are its start, the campsites on its direct route, and its finish.

- **Totals.** Each total in a summary is what walking every reach of the trip gives.
- **Reversal.** Going back the other way swaps the upstream and downstream totals exactly, and the two add up to the distance. The other totals and the hardest obstacle stay the same. The time may differ.
- **The hardest obstacle.** The one that's named is on the trip, and nothing else on it is harder, in the order above. Of equals, it's the first in the map. The summary says `none` only if the trip has no obstacle. If the trip has a rapid of class III or more, its worst rapid is the one that's named.
- **Times.** A trip's time is exactly that of walking every reach at the pace, and so is the time between any two of its stops. Going back with the downstream and upstream speeds swapped takes exactly as long. Rounding a time to minutes always goes up, by less than a minute.
- **Days.** The days lead from the start to the finish. Each goes forward to a later stop, so day 1 can't be spent at the start.
- **Limits.** No day is over the day's limit, even the first. Nor is day 1 over a first limit. So every stretch of a plan, from one stop to the next, could be a day by itself.
- **The best plan.** No other plan that keeps the rules for days and limits has fewer days. With a pace, none has as many days and a quicker longest day, and none that ties on both has any night farther along.
- **Refusals.** The answer is `no plan` only if no plan could keep the rules for days and limits. It names every stretch between neighboring stops that's too long, once each and in order, and no other. A stretch is too long if it's over the day's limit, or begins at the start and is over the first limit.

The proofs begin once the map has been read and cut into heavy paths, and the trip's landings, limits and pace have been read. They end when the summary and the plan are handed over to be printed. So reading, cutting and printing are only tested. So is that `trips` answers each line with that line's own landings, limits and pace: it's only proved that they belong to some line in the same batch of 64. It isn't proved that the program never crashes, or that it always ends.

`src/chart.stet` and `src/walk.stet` say what a trip is, as a plain walk along its reaches. `src/plans.stet` and `src/even_plans.stet` have the rules for a plan, and the printing functions in `src/report.stet` require them of every caller.

## What's checked as it runs
Cutting the system into heavy paths isn't proved. So before a map answers any trip, `src/soundness.stet` checks what the proofs need, and the program panics if that fails: the paths cover the positions in order and each joins an earlier one, each landing has its own position, every reach has a length, and none has two rapids, two portages or a portage longer than itself. That doesn't show that it's the system that the file describes.

## What's only tested
- **Reading.** That a map's lines become the right reaches, directions, campsites and obstacles, that a bad map is refused, and that a trip's line becomes the right landings, limits and pace. These are compared with a plain version of the whole program (`src/plain.tests`), on generated maps and trips, small and large, with usual and unusual spellings.
- **Cutting.** That the heavy paths join the landings as the map does, and that the way from a landing to the root is on at most log₂ n + 1 of them. Summaries, hardest obstacles and stops are also compared with a model that walks every reach, on generated systems of five shapes.
- **Printing.** That numbers, times, limits and names are spelled rightly and put on the right lines, that each printed time is the rounded one, that no answer, day or stretch is left out, that `trips` gives each line its own answer, the exit code, and all of `paths`. These are compared with the plain version too, including on both sides of 1,000 campsites and of 2^32 m.
- A map that's rewritten or added to while it's being read is read again, and its versions aren't mixed, even if it's written through a memory mapping. The tests change it before each file operation in turn, on a simulated disk. A map whose writer has stalled partway can't be told from a whole one, so save a map under another name and then rename it.
- An open `trips` answers from the map that was last saved. Generated runs of saves, removals and lines are compared with the plain version.
- The built program gives the right answers, in order, on systems of a million landings, and evens out the days past a million campsites in seconds (`test/large.sh`).
