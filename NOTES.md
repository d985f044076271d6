# Notes

## Open questions
None.

## Rules that must always hold
1. A trip's totals are what I'd get by walking every reach between its two landings.
2. Going back the other way is the same distance, with upstream and downstream exactly swapped.
3. Nothing on my trip is harder than the obstacle that I was told is the hardest.
4. No planned day is longer than my party's limit.
5. The days take me the whole way, and I spend every night at a campsite.
6. I'm only refused a plan if the campsites really are too far apart, and then I'm told where.
7. A map with a loop, a missing link or a line that makes no sense is refused, and never gives me a wrong trip.
8. No planned day takes longer than my limit in hours, even by a second, and no time that I'm shown is less than the true one.
9. With a pace, no other plan within my limits has fewer days, or as many with a quicker longest day.
10. Going back, with my downstream and upstream speeds swapped, takes exactly as long.
11. Day 1 is never longer than the first limit that I gave.
12. If my trip has a rapid of class III or more, I'm told of the worst.
13. Each answer comes from one version of my map, unless its writer stalls partway through the save.
14. A line that I send to `trips` after saving the map is answered from the saved map, or not at all. README.md gives the exceptions.

## Other rules
- A trip may start and finish at any landing. Its count of campsites leaves out those two.
- A day of exactly the limit is allowed. A limit in km or m is plain distance, so a kilometer counts the same upstream, downstream or carried.
- Without a pace, each day goes to the farthest campsite within its limits, so the days aren't evened out.
- With a pace, the plan has the fewest days, then the quickest longest day, and then the farthest first night, second night and so on. Day 1 counts like any other, even if it has a limit of its own. A plan past a million campsites takes a few seconds at most.
- Day 1 has to go somewhere, even if the trip starts at a campsite.
- A reach's portage goes at the carrying speed, and the rest of it at the speed for the way that it's traveled. Rapids add nothing. Times are exact, and each is rounded up to a minute only as it's printed.
- A speed or a time is plain digits, with no sign or exponent, and digits on both sides of any point. A speed of `2.50` is refused for its two decimals, but `6.50h` is allowed. Only hours that stand alone may have a point. There may be spaces around a speed.
- A limit in time with no pace, or a first limit with no day's limit, is refused even for a trip that goes nowhere. A line gives its day's limit, its first limit and its pace in that order, and they're only for that line. A bad `--pace` is refused before the map or any line is read.
- A plan never leaves the direct route to reach a campsite.
- A trip from a landing to itself has totals of zero, and no days.
- Of equally hard obstacles, the one that the map lists first is named, with its upper landing first, whichever way the trip goes.
- A rapid and a portage on the same reach are two obstacles, and both are counted.
- Names are matched exactly, apart from spaces, tabs, carriage returns and form feeds around them in a map or a line of `trips`. They can't begin with `#`, or hold a comma, a `>` or a control character.
- Only one byte-order mark is ignored, and only at the very start of its line. In `trips` or on the command line, a name with an invisible character is just one that the map doesn't have.
- A map needs no `end` line. A comment takes a whole line. Naming a campsite twice is the same as naming it once.
- A length is a whole number of meters, from 1 m to 4,294,967 km, and a map has at most 2^31 landings. Those are what the packed arrays hold.
- `trips` skips blank lines, answers a last line that has no line break, prints a blank line after each answer, reports a bad line on standard error and carries on, and exits with the highest code of any line.
- `paths` prints each path from its far end to the fork where it joins another. The first ends at the root, which is the first landing in the map that nothing flows out of.
- A map that changes while it's being read, even if it only grows, is read again, and is used once it has stayed the same for 0.1 s. After 30 readings it's refused. A change is seen by the file's size and times, including the one that no writer can put back, and by a checksum of its bytes, which has to be the same before, during and after the reading.
- A half-written map is read as it stands if its writer does nothing during the reading. One that's replaced by a rename is read whole, as it was when it was opened.
- An open `trips` looks at its map when a line arrives, even a blank one, and not before. So a bad save that's mended by then does no harm. It waits until the new map has stayed the same for 0.1 s, and gives a missing one that long to appear. A line that was sent before a save may be answered from either map.
- If the input of `trips` is a file, it's read up to the size that it had when the map had been read. To follow a growing file, use a pipe. A file that's already partly read, or is open for writing too, counts as a pipe.
