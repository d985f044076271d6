# Notes

## Open questions
- **Which is harder, a rapid or a portage?** The spec doesn't say. Here any portage is harder than a rapid of class I to III, and easier than one of class IV to VI, so that a short carry never hides dangerous water.
- **What does the party's limit measure?** Here it's distance in a day. A kilometer counts the same upstream, downstream or carried.
- **Should a map have to end with a line such as `end`?** Here it needn't, so one that's cut short can pass for a whole one, and lose campsites or its last reach's rapid without warning. An end line would catch that, but every existing map would need one.
- **Should `trips` answer a last line that has no line break?** Here it does, so a line that's cut short after its two names gets a summary and no plan. Refusing it would also refuse files from editors that leave the last break out.

## Rules that must always hold
1. A trip's totals are what I'd get by walking every reach between its two landings.
2. Going back the other way is the same distance, with upstream and downstream exactly swapped.
3. Nothing on my trip is harder than the obstacle that I was told is the hardest.
4. No planned day is longer than my party's limit.
5. The days take me the whole way, and I spend every night at a campsite.
6. I'm only refused a plan if the campsites really are too far apart, and then I'm told where.
7. A map with a loop, a missing link or a line that makes no sense is refused, and never gives me a wrong trip.

## Other rules
- A trip may start and finish at any landing. Its count of campsites leaves out those two.
- Each day goes to the farthest campsite within the limit, so the days aren't evened out. A day of exactly the limit is allowed.
- A plan never leaves the direct route to reach a campsite.
- A trip from a landing to itself has totals of zero, and no days.
- Of equally hard obstacles, the one that the map lists first is named, with its upper landing first, whichever way the trip goes.
- A rapid and a portage on the same reach are two obstacles, and both are counted.
- Names are matched exactly, apart from spaces around them in a map or a line of `trips`. They can't begin with `#`, or hold a comma, a `>` or a control character.
- A comment takes a whole line. Naming a campsite twice is the same as naming it once.
- A length is a whole number of meters, from 1 m to 4,294,967 km, and a map has at most 2^31 landings. Those are what the packed arrays hold.
- `trips` skips blank lines, prints a blank line after each answer, reports a bad line on standard error and carries on, and exits with the highest code of any line.
- `paths` prints each path from its far end to the fork where it joins another. The first ends at the root, which is the first landing in the map that nothing flows out of.
- A map that changes while it's being read, even if it only grows, is read again, and is used once it has stayed the same for 0.1 s. After 30 readings it's refused. A change is seen by the file's size and times, including the one that no writer can put back. One that keeps the size is missed if it comes within the same tick of the disk's clock as the one before.
- A half-written map is read as it stands if its writer does nothing during the reading. One that's replaced by a rename is read whole, as it was when it was opened.
- If the input of `trips` is a file, it's read up to the size that it had when the map had been read. To follow a growing file, use a pipe.
