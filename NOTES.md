# Notes

## Open questions about the spec
None.

## Rules that must always hold
1. The worst time that I'm told is true: whichever truck is busy, another reaches any junction
   within it, and the junction and the missing truck that are named take exactly that long.
2. Times run from the truck to the breakdown, and never against a one-way road.
3. A placement is only called best if no other placement of my fleet has a lower worst time. That,
   a cut-short search's bound and NO PLACEMENT are each true of every placement that keeps to the
   `capacity` and `fixed` columns, and leaves the spots that I closed empty.
4. A search that was cut short says so.
5. No junction is quietly left out. Either two trucks can reach every one, or I'm told that no
   placement can do that, and where the trouble is.
6. Trucks only wait where parking is allowed, and the plan uses no more trucks than I have.
7. A mistake in my files is pointed out, and never skipped or guessed at.
8. Every line below a header that isn't blank is read as one row of its own, or I'm told of a
   mistake and get no report. No line is ever swallowed by another.
9. The program reads no file outside the folder that I give it.
10. No plan, even one cut short, has more trucks at a spot than its capacity, or fewer than are
    fixed there.
11. No plan, even one cut short, sends a truck to a spot that I closed with `--close`.
12. A name that I mistype after `--close` is never ignored.
13. Nothing that I write in parking.csv is ignored, unless it's under a note's header.
14. Every name in a report is exactly as in my files.

## Other rules that a user would notice
- Junction names have to match exactly, apart from spaces around them. A no-break space counts as
  part of the name. Headers may be in any case.
- The characters that a name can't have are controls, line and paragraph separators, direction marks,
  and U+10FE80 to U+10FEFF. Other unseen ones, such as a zero-width joiner, are part of the name.
- A junction that's listed twice is a mistake, and so is a town with none. Of two roads between the
  same junctions, the quicker is used.
- A parking spot that's listed twice counts once, in its first row's place. If either row fills
  `capacity` or `fixed`, even with 0, the later row is a mistake.
- `capacity` and `fixed` are written in digits alone, so `+1` and `1.0` are mistakes. So is `fixed`
  above `capacity`. More fixed trucks than the fleet has is a mistake in parking.csv with no line.
- In parking.csv, a repeated header or a missing `junction` is pointed out before a header that isn't
  allowed. Two notes can't have the same header. A no-break space doesn't count as empty, as a header
  or below an empty one.
- `--close` is looked at once the files are known to be sound, so their mistakes come first. Next
  comes the first name that isn't a spot, even an empty one, and then the first closed spot in
  parking.csv that has fixed trucks. The word after `--close` is a name, even if it starts with `-`.
- Blank rows are skipped, however many cells they have, and above the header too. Any other row has
  to have as many cells as the header, which can't name a column twice.
- A quote that opens a cell has to be closed before the next line break, even in a header, a spare
  column or a row that's otherwise blank. That covers ditto marks (`"`). A CR alone counts as a line
  break there, but can't end a row.
- A file that isn't UTF-8 is refused for that, whatever other mistakes it has. In finding the line
  of the first bad byte, LF, CR LF and a CR alone each count as one line break.
- A link that leaves the folder at any step is a link out, even if it comes back in or leads to
  nothing. If another step's target starts with `/`, the earlier step gives the reason.
- A chain of links that's too long for the system is refused as a loop is, wherever it ends.
- A time with too many decimals is refused, and never rounded.
- A truck takes no time to reach the junction where it waits.
- A fleet of 0 or 1, or an empty list of spots, gets NO PLACEMENT, and isn't a mistake in the files.
  That verdict never depends on the time limit.
- NO PLACEMENT lists the junctions that no open spot can reach, and then those that only one can,
  where its capacity is 1. If there are any, it only lists those, even if the fleet is too small as
  well.
- With any truck fixed, a fleet that's too small is told the least that works with those left where
  they are. Every area is then listed, even if there's just one, or it has its two trucks already.
- Only the worst time is minimized. Of placements that tie, any may be given, but a finished search
  gives the same one for the same files. Of junctions that tie, the first in the file is named.
- Trucks are placed until the fleet is used up, or every spot is full or has at least two. Only
  fixed trucks take a spot above two. Leftover trucks that fit somewhere are reported as free to wait
  at any spot, or at any "with room" if any capacity is given. The rest are reported as having no
  room, which doesn't change the exit code.
- Trucks are listed in the order of parking.csv, with a spot's fixed ones first. Of equally near
  trucks, the lower number counts as nearer.
- If any trucks are fixed, each heading says how many. If all are, and two reach every junction, the
  heading is "Your own placement" and the exit code is 0, whatever the time limit.
- The time limit starts once the files are read. Each placement that's tried is timed in full, so
  hundreds of trucks in a large town can overrun it. A second Ctrl-C ends the program at once, with
  no report.
