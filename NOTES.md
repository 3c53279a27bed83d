# Notes

## Open questions about the spec
- The spec lists the fleet size among the things that files give. So it's read from fleet.csv, and
  `--trucks` stands in for that file, to ask "what if I had one more?".
- The spec leaves it open whether trucks may share a spot. They may, and no spot has a capacity. If
  some of the real spots only have room for one truck, this has to change.

## Rules that must always hold
1. The worst time that I'm told is true: whichever truck is busy, another reaches any junction
   within it, and the junction and the missing truck that are named take exactly that long.
2. Times run from the truck to the breakdown, and never against a one-way road.
3. A placement is only called best if no other placement of my fleet has a lower worst time.
4. A search that was cut short says so.
5. No junction is quietly left out. Either two trucks can reach every one, or I'm told that no
   placement can do that, and where the trouble is.
6. Trucks only wait where parking is allowed, and the plan uses no more trucks than I have.
7. A mistake in my files is pointed out, and never skipped or guessed at.

## Other rules that a user would notice
