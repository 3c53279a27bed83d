# Notes

## Open questions about the spec
None.

## Rules that must always hold
1. The worst time that I'm told is true: whichever truck is busy, another reaches any junction
   within it, and the junction and the missing truck that are named take exactly that long.
2. Times run from the truck to the breakdown, and never against a one-way road.
3. Every plan, even one cut short, is allowed. It uses no more trucks than I have, and they only
   wait where parking is allowed. No spot has more than its capacity or fewer than are fixed there,
   and a spot that I closed with `--close` has none.
4. A placement is only called best if no allowed placement has a lower worst time. A search that was
   cut short says so, and no allowed placement beats the bound that it gives.
5. No junction is quietly left out. Either two trucks can reach every one, or no allowed placement
   can do that, and I'm told so, and where the trouble is.
6. Nothing that I give is silently dropped or guessed at. A mistake in my files, or a name that I
   mistype after `--close`, is pointed out, and I get no report. Otherwise every line below a header
   that isn't blank is read as one row of its own, and nothing in parking.csv is ignored unless it's
   under a note's header.
7. Every name in a report is exactly as in my files.
8. The program reads no file outside the folder that I give it.

## Other rules that a user would notice

### Rows and headers
- A file that isn't UTF-8 is refused for that, whatever other mistakes it has. In finding the line
  of the first bad byte, LF, CR LF and a CR alone each count as one line break.
- A quote has to be closed on its line even in a header, a spare column or a row that's otherwise
  blank. That covers ditto marks (`"`). A CR alone counts as a line break there.
- Blank rows are skipped, however many cells they have, and above the header too. Any other row has
  to have as many cells as the header.
- In every file, a header may be in any case. Only an empty one may be repeated, so two notes can't
  have the same header.
- In parking.csv, a repeated header or a missing `junction` is pointed out before a header that isn't
  allowed. A no-break space doesn't count as empty, as a header or below an empty one.

### Junctions, roads and spots
- Junction names have to match exactly from file to file. A no-break space is part of the name.
- The characters that a name can't have are controls, line and paragraph separators, direction marks,
  and U+10FE80 to U+10FEFF. Other unseen ones, such as a zero-width joiner, are part of the name.
- A junction that's listed twice is a mistake, and so is a town with none.
- Of two roads between the same junctions, the quicker is used.
- A time with too many decimals is refused, and never rounded.
- A parking spot that's listed twice counts once, in its first row's place. If either row fills
  `capacity` or `fixed`, even with 0, the mistake is on the later row.
- `capacity` and `fixed` are written in digits alone, so `+1` and `1.0` are mistakes. So is `fixed`
  above `capacity`. More fixed trucks than the fleet has is a mistake in parking.csv with no line.

### Links
- A link that leaves the folder at any step is a link out, even if it comes back in or leads to
  nothing. If another step's target starts with `/`, the earlier step gives the reason.
- A chain of links that's too long for the system is refused as a loop is, wherever it ends.

### Closing spots
- Mistakes in the files are pointed out before those in `--close`. Of several closed spots that have
  fixed trucks, the first in parking.csv is named.
- The word after `--close` is a name, even if it's empty or starts with `-`.

### The report
- A truck takes no time to reach the junction where it waits.
- Only the worst time is minimized, so of placements that tie, any may be given.
- If any trucks are fixed, each heading but "Your own placement" says how many. A spot's fixed trucks
  are listed before its others.
- Leftover trucks that fit somewhere are reported as free to wait at any spot, or at any "with room"
  if any capacity is given. The rest are reported as having no room, which doesn't change the exit
  code.
- A fleet of 0 or 1, or an empty list of spots, gets NO PLACEMENT, and isn't a mistake in the files.
- NO PLACEMENT lists the junctions that no open spot can reach before those that only one truck can.
- With any truck fixed, a fleet that's too small gets a list of every area, even if there's just one,
  or it has its two trucks already.

### The time limit
- It starts once the files are read, and NO PLACEMENT never depends on it.
- A second Ctrl-C ends the program at once, with no report.
