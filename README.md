# river

Summarizes a canoe trip between any two landings of a branching river system, names its hardest obstacle, and divides it into days that end at campsites.

    $ stet build -o tmp/river
    $ tmp/river trip maps/heron.txt 'Loon Lake' 'Otter Pond' --day 25km
    Loon Lake to Otter Pond
      distance    47.5 km
      downstream  27.7 km
      upstream    19.8 km
      reaches     6
      campsites   4
      rapids      4
      portages    2
      carried     0.42 km
      hardest     0.3 km portage between Cedar Bend and Slate Ledge
      day 1       18.5 km to Three Pines
      day 2       22.7 km to Cedar Bend
      day 3       6.3 km to Otter Pond

Without `--day` there's just the summary. With `--day 12km`, the days above give way to this:

      no plan     the campsites are too far apart for 12 km a day
      too far     13.5 km from The Forks to Cedar Bend

`trips` reads the map once and answers each line of its input as it arrives. A line is `FROM, TO`, or `FROM, TO, LENGTH` to plan the days. `paths` lists the heavy paths.

    printf 'Harbor, Old Mill\nLoon Lake, Harbor, 30 km\n' | tmp/river trips maps/heron.txt
    tmp/river paths maps/heron.txt

The exit code is 1 if campsites are too far apart, and 2 for any other problem with the input or output.

## The map
It has a line for each reach and each campsite, in any order. [maps/heron.txt](maps/heron.txt) is a whole one.

    # The water runs the way that the arrow points.
    Loon Lake > Old Mill, 6.5 km, rapid 2, portage 400 m
    Old Mill > Harbor, 12 km
    Old Mill, camp

A length is in `km` or `m`. A reach may have a rapid, of class 1 to 6, and a portage, which is part of its length. Rivers may join, and may split as in a delta, but every landing has to be connected and there can be no loop.

From easiest to hardest, obstacles rank as rapids of class I to III, then portages by length, then rapids of class IV to VI.

## How it works
The system is cut into heavy paths, each of which takes the branch with the most landings at every fork, and each path is laid out in consecutive array positions (`src/heavy_paths.stet`). Any trip is then at most about 2 log₂ n ranges of those arrays, and stepping along them finds where its two ends' ways to the root meet. Packed sums give the distances, and bit vectors count the rapids, portages and campsites, from the root to each end and to that meeting. Running maximums and one range maximum give the hardest obstacle (`src/river.stet`).

The days of most trips come from a list of their campsites (`src/stop_list.stet`). On a trip with over 1,000 campsites, or longer than 4,294,967 km, the end of each day is found by a binary search instead (`src/days.stet`).

A large map and the input of `trips` are both read in blocks, on all cores. Trips are answered 64 at a time, so that their waits for memory overlap (`src/batch.stet`). A line with unusual spacing, or a name of over 27 bytes, takes a slower way to the same answer.

## Speed
`bench/make_load.py` writes a map of a million landings, and three million trips whose answers come to 1.2 GB. On four cores, `trips` reads that map in about 0.07 s, and finishes in 0.25 to 0.35 s and 75 MB if its output is discarded. Writing to a file or a pipe makes that 0.35 to 0.6 s, or more if the system is slow to take it.

`src/main.counts` is a profile that the compiler uses, and saves about 4%. Take it again after changing the busiest code:

    mkdir -p tmp/load && python3 bench/make_load.py tmp/load 1000000 300000
    stet build --profile -- sh -c 'tmp/main trips tmp/load/map < tmp/load/trips > /dev/null; true'

## What's proved
These are about the answers that the program works out, whenever it gives one. It isn't proved that it never crashes.
- Reversing a trip swaps its upstream and downstream totals exactly, and changes nothing else in its summary. The two add up to its distance. That's proved for a trip by itself. `trips` takes the same steps for many trips in turn, which is only tested.
- No planned day is longer than the limit. Each ends at one of the trip's stops, which are its campsites and its two ends, and the last ends at the finish. A plan is only refused by naming neighboring stops that are farther apart than the limit. That holds for both ways of planning. Finding the stops and their distances is only tested.
- The running sums, the bit vectors and the range maximum give the exact sum, count or largest value of what they hold. Which values go into them, and how a trip's answer is put together from them, are only tested.
- The numbers that obstacles are sorted by rank them in the order above.

## What's only tested
- All that `trips` and `paths` print is compared with a plain version of the program (`src/plain.tests`), on generated maps and trips with usual and unusual spellings. So is the message that refuses a damaged map.
- Summaries, hardest obstacles and stops are compared with a model that walks every reach, on generated systems of five shapes.
- Sorting the obstacles, and which of two equal ones is named.
- A plan has the fewest days possible, a refusal names every stretch that's too long, and the two ways of planning agree.
- The way from a landing to the root is on at most log₂ n + 1 heavy paths.
- The built program gives the right answers, in order, on systems of a million landings (`test/large.sh`).
