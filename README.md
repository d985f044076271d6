# river

`river` is a command that plans canoe trips, for an outfitter who is asked about many of them. You describe a river system once, in a text file called a map. Then, for any two of its landings, `river` tells you how far the trip is, what its hardest obstacle is, and where to camp each night. If you give it your party's pace, it also says how long the trip takes, and evens out the days.

## A first trip
Build the program, from the top of this project:

    $ stet build -o tmp/river

Next, write a map. A *landing* is any named place on the water, and a *reach* is the water from one landing down to the next. A map has a line for each reach, and one for each landing that's a campsite.

    $ cat > tmp/map.txt <<'END'
    # The water runs the way that the arrow points.
    Loon Lake > Old Mill, 6.5 km, rapid 2, portage 400 m
    Otter Pond > Old Mill, 5 km
    Old Mill > Harbor, 12 km
    Old Mill, camp
    END

Now ask for a trip, for a party that will go at most 15 km a day:

    $ tmp/river trip tmp/map.txt 'Loon Lake' Harbor --day 15km
    Loon Lake to Harbor
      distance    18.5 km
      downstream  18.5 km
      upstream    0 km
      reaches     2
      campsites   1
      rapids      1
      portages    1
      carried     0.4 km
      hardest     0.4 km portage between Loon Lake and Old Mill
      day 1       6.5 km to Old Mill
      day 2       12 km to Harbor

The answer begins with a summary of the trip. A *portage* is a place where the canoes have to be carried, and `carried` adds up their lengths. The days come after the summary, and each ends at a campsite or at the finish.

## Writing a map
A reach's line gives its upper landing, a `>`, its lower landing and then its length, in `km` or `m`. It may go on to give a rapid, of class 1 to 6, and a portage, which is part of the reach's length. A campsite's line gives its landing and the word `camp`. The lines can be in any order, and one that begins with `#` is a comment.

Rivers may join, and may split as in a delta, but every landing has to be connected and there can be no loop. [maps/heron.txt](maps/heron.txt) is a larger map, which the rest of these examples use.

A byte-order mark that begins a line of a map or of `trips` is ignored, so files can be joined. Otherwise a map is refused if a name holds any Unicode space but the plain one, or one of the invisible characters U+00AD, U+200B, U+200E, U+200F, U+2060 and U+FEFF. Comments may hold them, and there may be tabs around a name. Other names that look alike are still different landings, such as a Latin and a Cyrillic `A`, or an `é` that's one character and one that's two. So a loop that's closed through such a name isn't noticed.

## Planning a trip
`river trip MAP FROM TO` prints a trip's summary, whichever way the water runs. To name the hardest obstacle, it ranks rapids of class I and II as the easiest, then portages by length, and then rapids of class III to VI.

With `--day LIMIT`, it also divides the trip into days. If you give no pace, each day goes to the farthest campsite within its limits, so the days aren't evened out. In this example and the later ones, `...` stands for lines of the summary.

    $ tmp/river trip maps/heron.txt 'Loon Lake' 'Otter Pond' --day 25km
    ...
      hardest     class III rapid between Cedar Bend and Slate Ledge
      day 1       18.5 km to Three Pines
      day 2       22.7 km to Cedar Bend
      day 3       6.3 km to Otter Pond

If the campsites are too far apart for the limit, it says where:

    $ tmp/river trip maps/heron.txt 'Loon Lake' 'Otter Pond' --day 12km
    ...
      no plan     the campsites are too far apart for 12 km a day
      too far     13.5 km from The Forks to Cedar Bend

The exit code is 1 if campsites are too far apart, and 2 for any other problem with the input or output.

### Hours and even days
`--pace` gives your party's three speeds in km/h: downstream, upstream and carrying. Each is from 0.1 to 30, with one decimal at most. With a pace, the summary gains a `time` line, and each day or stretch that's too far ends with its own time.

    $ tmp/river trip maps/heron.txt 'Loon Lake' 'Otter Pond' --day 8h --pace 6/2.5/1
    ...
      carried     0.42 km
      time        12 h 49 min
      hardest     class III rapid between Cedar Bend and Slate Ledge
      day 1       27.7 km to The Forks, 4 h 43 min
      day 2       13.5 km to Cedar Bend, 5 h 35 min
      day 3       6.3 km to Otter Pond, 2 h 32 min

A portage goes at the carrying speed, and the rest of its reach at the downstream or upstream speed. Rapids add nothing. Times are exact, and each is rounded up to a minute as it's printed, so the days may add up to slightly more than the total.

With a pace, the limit may be a length or a time: `6h`, `6.5h`, `390min` or `6h30min`, with optional spaces between the parts. It has to come to whole minutes, from 1 min to 24 h. Either way, the plan has the fewest days. Of those plans it has the quickest longest day, and then the farthest first night, second night and so on.

### A limit for the first day
`--first LIMIT` gives day 1 a limit of its own, which it keeps to as well as `--day`. It's a length or a time, and needn't be of the same kind as `--day`. One that's looser isn't an error, and changes no day. It needs a `--day`, and a pace if it's a time. The days are chosen by the same rules as without it.

    $ tmp/river trip maps/heron.txt 'Loon Lake' Harbor --day 6h --first 3.5h --pace 6/2.5/1
    ...
      day 1       18.5 km to Three Pines, 3 h 11 min
      day 2       29.6 km to Miller's Ferry, 5 h 29 min
      day 3       20 km to Harbor, 3 h 20 min

A refusal gives both limits, whichever was in the way. It names every stretch that's over the day's limit, and the one from the start if it's over either:

    $ tmp/river trip maps/heron.txt 'Loon Lake' Harbor --day 8h --first 1h --pace 6/2.5/1
    ...
      no plan     the campsites are too far apart for 8 h a day and 1 h on the first
      too far     7.5 km from Loon Lake to Beaver Dam, 1 h 21 min

## Asking about many trips
`river trips MAP` answers each line of its input as it arrives. A line is `FROM, TO` for a summary, or `FROM, TO, LIMIT` to plan the days as well.

    $ printf 'Harbor, Old Mill\nLoon Lake, Harbor, 30 km\n' | tmp/river trips maps/heron.txt

In full, a line is `FROM, TO[, LIMIT[, first LIMIT]][, pace 6/2.5/1]`. Its parts have to be in that order, and they're only for that line. `trips` takes `--pace` too, for the lines that have no pace of their own. Each of these is a good line:

    Loon Lake, Otter Pond, pace 6/2.5/1
    Loon Lake, Otter Pond, 6 h 30 min, pace 5/2/1
    Loon Lake, Harbor, 25 km, first 10 km
    Loon Lake, Harbor, 6h, first 3.5h, pace 6/2.5/1

### Saving the map while `trips` is open
A line that's sent after the map has been saved, in place or by a rename, is answered from the saved map. If that map is bad or gone, `trips` says why and stops with exit code 2. Line numbers and the highest exit code carry on across a save. If the trips come from a file, or the map from a pipe, the map is read once.

A save that changes neither the map's size nor its times may be missed. That can happen to one that's made through a memory mapping, or within the same tick of the disk's clock as the one before. `touch` the map to have it read again.

## What's proved
The compiler proves that the following hold for every summary and plan that `trip` or `trips` works out. A trip's *stops* are its start, the campsites on its direct route, and its finish.

- Each total in a summary is what walking every reach of the trip gives.
- Going back the other way swaps the upstream and downstream totals exactly, and the two add up to the distance. The other totals and the hardest obstacle stay the same. The time may differ.
- The obstacle that's named as the hardest is on the trip, and nothing else on it is harder, in the order above. Of equals, it's the first in the map. The summary says `none` only if the trip has no obstacle. If the trip has a rapid of class III or more, its worst rapid is the one that's named.
- A trip's time is exactly that of walking every reach at the pace, and so is the time between any two of its stops. Going back with the downstream and upstream speeds swapped takes exactly as long. Rounding a time to minutes always goes up, by less than a minute.
- The days lead from the start to the finish. Each goes forward to a later stop, so day 1 can't be spent at the start.
- No day is over the day's limit, even the first. Nor is day 1 over a first limit. So every stretch of a plan, from one stop to the next, could be a day by itself.
- No other plan that keeps these rules for days and limits has fewer days. With a pace, none has as many days and a quicker longest day, and none that ties on both has any night farther along.
- The answer is `no plan` only if no plan could keep these rules for days and limits. It names every stretch between neighboring stops that's too long, once each and in order, and no other. A stretch is too long if it's over the day's limit, or begins at the start and is over the first limit.

The proofs begin once the map has been read and cut into long chains of reaches, called *heavy paths*, and the trip's landings, limits and pace have been read. They end when the summary and the plan are handed over to be printed. So reading, cutting and printing are only tested. So is that `trips` answers each line with that line's own landings, limits and pace: it's only proved that they belong to some line in the same batch of 64. It isn't proved that the program never crashes, or that it always ends.

`src/chart.stet` and `src/walk.stet` say what a trip is, as a plain walk along its reaches. `src/plans.stet` has the rules for a plan with no pace, and `src/even_plans.stet` those for one with a pace. The printing functions in `src/report.stet` require them of every caller.

## What's checked as it runs
Cutting the system into heavy paths isn't proved. So before a map answers any trip, `src/soundness.stet` checks what the proofs need, and the program panics if that fails: the paths cover the positions in order and each joins an earlier one, each landing has its own position, every reach has a length, and none has two rapids, two portages or a portage longer than itself. That doesn't show that it's the system that the file describes.

## What's only tested
The tests check the following, but none of it is proved.

- A map's lines become the right reaches, directions, campsites and obstacles, a bad map is refused, and a trip's line becomes the right landings, limits and pace. These are compared with a plain version of the whole program (`src/plain.tests`), on generated maps and trips, small and large, with usual and unusual spellings.
- The heavy paths join the landings as the map does, and the way from a landing to the root is on at most log₂ n + 1 of them. Summaries, hardest obstacles and stops are also compared with a model that walks every reach, on generated systems of five shapes.
- Numbers, times, limits and names are spelled rightly and put on the right lines, each printed time is the rounded one, and no answer, day or stretch is left out. `trips` gives each line its own answer, the exit code is right, and so is all that `paths` prints. These are compared with the plain version too, including on both sides of 1,000 campsites and of 2^32 m.
- A map that's rewritten or added to while it's being read is read again, and its versions aren't mixed, even if it's written through a memory mapping. The tests change it before each file operation in turn, on a simulated disk. A map whose writer has stalled partway can't be told from a whole one, so save a map under another name and then rename it.
- An open `trips` answers from the map that was last saved. Generated runs of saves, removals and lines are compared with the plain version.
- The built program gives the right answers, in order, on systems of a million landings, and evens out the days past a million campsites in seconds (`test/large.sh`).

To prove the claims and run all of the tests, run `stet prove --thorough` and then `stet test --thorough --scripts`.

## How it works
The system is cut into heavy paths, each of which takes the branch with the most landings at every fork, and each path is laid out in consecutive array positions (`src/heavy_paths.stet`). Any trip is then at most about 2 log₂ n ranges of those arrays, and stepping along them finds where its two ends' ways to the root meet. Packed sums give the distances, and bit vectors count the rapids, portages and campsites, from the root to each end and to that meeting. Running maximums and one range maximum give the hardest obstacle (`src/river.stet`). To list the heavy paths of a map, run `river paths MAP`.

The days of most trips come from a list of their campsites (`src/stop_list.stet`). On a trip with over 1,000 campsites or a first limit, or longer than 4,294,967 km, the end of each day is found by a binary search instead (`src/days.stet`).

A time comes from the same sums, and one more that tells which way each portage is traveled. It's counted in ticks that divide both a minute and the time of each meter, so nothing is rounded (`src/paces.stet`). For even days, all of the trip's campsites are listed with their times, and a binary search finds the least time that the days can be held to without there being more of them (`src/even_days.stet`).

A large map and the input of `trips` are both read in blocks, on all cores (`src/map_file.stet` and `src/trips.stet`). Trips are answered 64 at a time, so that their waits for memory overlap (`src/batch.stet`). A line with a pace of its own, a first limit, a byte-order mark, unusual spacing, or a name of over 27 bytes, takes a slower way to the same answer.

A map is also read just before and just after it's parsed, and is only used if all three readings have the same checksum (`src/map_file.stet`).

## Speed
`bench/make_load.py` writes a map of a million landings, and three million trips whose answers come to 1.2 GB. On four cores, `trips` reads that map in about 0.08 s, and finishes in 0.25 to 0.35 s and 75 MB if its output is discarded. Writing to a file or a pipe makes that 0.35 to 0.6 s, or more if the system is slow to take it.

With `--pace`, the same trips take about 3 s. Even days take time in proportion to the campsites that a trip passes: at most about 1 s and 175 MB for a million, including reading the map.

`src/main.counts` is a profile that the compiler uses, and saves about 4%. Take it again after changing the busiest code:

    mkdir -p tmp/load && python3 bench/make_load.py tmp/load 1000000 300000
    stet build --profile -- sh -c 'tmp/main trips tmp/load/map < tmp/load/trips > /dev/null; true'
