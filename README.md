# river

Summarizes a canoe trip between any two landings of a branching river system, names its hardest obstacle, and divides it into days that end at campsites.

    $ stet build -o tmp/river
    $ tmp/river trip maps/heron.txt 'Loon Lake' 'Otter Pond' --day 25km
    Loon Lake to Otter Pond
      distance    47.5 km
      downstream  27.7 km
      upstream    19.8 km
      reaches     6
      campsites   4
      rapids      4
      portages    2
      carried     0.42 km
      hardest     0.3 km portage between Cedar Bend and Slate Ledge
      day 1       18.5 km to Three Pines
      day 2       22.7 km to Cedar Bend
      day 3       6.3 km to Otter Pond

Without `--day` there's just the summary. With `--day 12km`, the days above give way to this:

      no plan     the campsites are too far apart for 12 km a day
      too far     13.5 km from The Forks to Cedar Bend

`trips` reads the map once and answers each line of its input as it arrives. A line is `FROM, TO`, or `FROM, TO, LENGTH` to plan the days. `paths` lists the heavy paths.

    printf 'Harbor, Old Mill\nLoon Lake, Harbor, 30 km\n' | tmp/river trips maps/heron.txt
    tmp/river paths maps/heron.txt

The exit code is 1 if campsites are too far apart, and 2 for any other problem with the input or output.

## The map
It has a line for each reach and each campsite, in any order. [maps/heron.txt](maps/heron.txt) is a whole one.

    # The water runs the way that the arrow points.
    Loon Lake > Old Mill, 6.5 km, rapid 2, portage 400 m
    Old Mill > Harbor, 12 km
    Old Mill, camp

A length is in `km` or `m`. A reach may have a rapid, of class 1 to 6, and a portage, which is part of its length. Rivers may join, and may split as in a delta, but every landing has to be connected and there can be no loop.

From easiest to hardest, obstacles rank as rapids of class I to III, then portages by length, then rapids of class IV to VI.

## How it works
The system is cut into heavy paths, each of which takes the branch with the most landings at every fork, and each path is laid out in consecutive array positions (`src/heavy_paths.stet`). Any trip is then at most about 2 log₂ n ranges of those arrays. For each range, running sums give its distances, bit vectors count its rapids, portages and campsites, and a tree of maximums gives its hardest obstacle (`src/river.stet`). The end of each day is found by a binary search among the campsites (`src/days.stet`).

On one core, a map of a million landings loads in 0.2 to 0.8 s and about 150 MB, and `trips` then answers about 500,000 summaries a second.

## What's proved
These are about the answers that the program works out, whenever it gives one. It isn't proved that it never crashes.
- Reversing a trip swaps its upstream and downstream totals exactly, and changes nothing else in its summary. The two add up to its distance.
- No planned day is longer than the limit. The days run from start to finish with nothing skipped, and each ends at one of the trip's stops, which are its campsites and its two ends. A plan is only refused by naming neighboring stops that are farther apart than the limit. Finding the stops and their distances is only tested.
- The running sums, the bit vectors and the tree of maximums give the exact sum, count or largest value for any range. Which values go into them, and which ranges make up a trip, are only tested.
- The numbers that stand for obstacles rank them in the order above, and each reads back as its obstacle.

## What's only tested
- Summaries, hardest obstacles and stops are compared with a model that walks every reach, on generated systems of five shapes.
- A plan has the fewest days possible, and a refusal names every stretch that's too long.
- The way from a landing to the root is on at most log₂ n + 1 heavy paths.
- Reading maps, refusing wrong ones, and the printed text.
- The built program gives the right answers on systems of a million landings (`test/large.sh`).
