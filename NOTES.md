# Notes

## Open questions
- **Which is harder, a rapid or a portage?** The spec doesn't say. Here any portage is harder than a rapid of class I to III, and easier than one of class IV to VI, so that a short carry never hides dangerous water.
- **What does the party's limit measure?** Here it's distance in a day. A kilometer counts the same upstream, downstream or carried.

## Rules that must always hold
1. A trip's totals are what I'd get by walking every reach between its two landings.
2. Going back the other way is the same distance, with upstream and downstream exactly swapped.
3. Nothing on my trip is harder than the obstacle that I was told is the hardest.
4. No planned day is longer than my party's limit.
5. The days take me the whole way, and I spend every night at a campsite.
6. I'm only refused a plan if the campsites really are too far apart, and then I'm told where.
7. A map with a loop or a mistake in it is refused, and never gives me a wrong trip.
