# Notes

## Open questions
None.

## Rules that must always hold
1. A trip's totals are what I'd get by walking every reach between its two landings, and no time that I'm shown is less than the true one.
2. Going back the other way is the same distance, with upstream and downstream exactly swapped. With my downstream and upstream speeds swapped, it takes exactly as long.
3. Nothing on my trip is harder than the obstacle that I was told is the hardest. If the trip has a rapid of class III or more, I'm told of the worst.
4. No planned day, even the first, is over my day's limit, and day 1 is never over the first limit that I gave. That holds for a length or a time, even by a meter or a second.
5. The days take me the whole way, and I spend every night at a campsite.
6. I'm only refused a plan if the campsites really are too far apart, and then I'm told where.
7. With a pace, no other plan within my limits has fewer days, or as many with a quicker longest day.
8. A map with a loop, a missing link or a line that makes no sense is refused, and never gives me a wrong trip.
9. Each answer comes from one version of my map, unless its writer stalls partway through the save.
10. A line that I send to `trips` after saving the map is answered from the saved map, or not at all. README.md gives the exceptions.

## Other rules
### Trips and plans
- A trip may start and finish at any landing. Its count of campsites leaves out those two. A trip from a landing to itself has totals of zero, and no days.
- A rapid and a portage on the same reach are two obstacles, and both are counted. The hardest obstacle is named with its upper landing first, whichever way the trip goes.
- A day of exactly the limit is allowed. A limit in km or m is plain distance, so a kilometer counts the same upstream, downstream or carried.
- With a pace, day 1 is evened out like any other, even if it has a limit of its own.
- A plan never leaves the direct route to reach a campsite.

### Limits and paces
- A speed or a time is plain digits, with no sign or exponent, and digits on both sides of any point. A speed of `2.50` is refused for its two decimals, but `6.50h` is allowed. Only hours that stand alone may have a point. There may be spaces around a speed.
- A limit in time with no pace, or a first limit with no day's limit, is refused even for a trip that goes nowhere. A bad `--pace` is refused before the map or any line is read.

### Names and maps
- Names are matched exactly, apart from spaces, tabs, carriage returns and form feeds around them in a map or a line of `trips`. They can't begin with `#`, or hold a comma, a `>` or a control character.
- Only one byte-order mark is ignored, and only at the very start of its line. In `trips` or on the command line, a name with an invisible character is just one that the map doesn't have.
- A comment takes a whole line. Naming a campsite twice is the same as naming it once.
- A length is a whole number of meters, from 1 m to 4,294,967 km, and a map has at most 2^31 landings. Those are what the packed arrays hold.

### What `trips` and `paths` print
- `trips` skips blank lines, answers a last line that has no line break, prints a blank line after each answer, reports a bad line on standard error and carries on, and exits with the highest code of any line.
- `paths` prints each path from its far end to the fork where it joins another. The first ends at the root, which is the first landing in the map that nothing flows out of.

### Files that change
- A map that changes while it's being read, even if it only grows, is read again, and is used once it has stayed the same for 0.1 s. After 30 readings it's refused. A change is seen by the file's size and times, including the one that no writer can put back, and by a checksum of its bytes.
- A half-written map is read as it stands if its writer does nothing during the reading, since a map has no line that marks its end. One that's replaced by a rename is read whole, as it was when it was opened.
- An open `trips` looks at its map when a line arrives, even a blank one, and not before. So a bad save that's mended by then does no harm. It waits until the new map has stayed the same for 0.1 s, and gives a missing one that long to appear. A line that was sent before a save may be answered from either map.
- If the input of `trips` is a file, it's read up to the size that it had when the map had been read. To follow a growing file, use a pipe. A file that's already partly read, or is open for writing too, counts as a pipe.
