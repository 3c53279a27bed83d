# Reviews

## 2027-01-06, at b7afdd0
I found no wrong plan, time, verdict or exit code, and no panic. There's one small bug, in a message.

### What I tried
- 10,000 random towns of up to 11 junctions, against a brute force of my own. They had capacities,
  fixed trucks, `--close`, ties, roads of 0 and 1,000,000 minutes, and searches cut short.
- Odd numbers, quotes, line ends, encodings and headers, a file pasted in twice, names that look
  like options or headers, and many spellings of each option.
- The example's files cut at every byte, a file replaced during runs, links in and out with odd
  names, a named pipe, a town inside a town, the report as input, a full disk, and Ctrl-C.
- Grids, trees, stars, ring roads, loops and linked villages of up to 10,000 junctions, each a spot,
  with 2 to 14 trucks. Loops aside, up to 8 trucks took under 2 s. Also a chain of a million
  junctions, 200,000 areas, a million fixed trucks and the largest fleet.

### Bug
**1. A link out by way of `/` gets advice for programmers, if the folder is given as `.`.** It's
rare, and only the message is wrong.
- Input: in a copy of example/, with another copy at the absolute path `$OTHER`, run
  `rm roads.csv; ln -s / top; ln -s "top$OTHER/roads.csv" roads.csv; standby .`
- Right answer: just the line "standby: roads.csv: it's a link out of the folder. Remove the link,
  and copy the file in", as when the folder is given by its name. NOTES.md only allows the advice if
  the target passes through a folder named like the one that was given.
- What it did: it exited with 2 and gave that line, but first printed "A link that points outside its
  folder was denied … list the folder in package.stet as `FOLDER including $MORE_DATA` …".

### For the owner to decide
I saw each of these. README.md or NOTES.md allows them, but they could hurt. The worst is first.
1. **A misspelled `capacity` or `fixed` header drops that column without a word.** Take junctions A
   and B, roads `A,B,1` and `B,A,2`, 2 trucks, and parking rows `A,0` and `B,2`. Under the header
   `junction,capacity`, both trucks wait at B. Under `junction,capacty`, the "Best placement" has both
   at A, which has no room, and the exit code is 0. `capacity (trucks)` does the same, and so does
   `capacity` with an unseen no-break space after it. Under `fixd`, fixed trucks are moved. README.md
   says that other columns are ignored, but rule 7 in NOTES.md says that no mistake is skipped.
   Should a run name the columns of parking.csv that it ignored?
2. **A file that was cut short is used if what's left is sound.** If a last row `A,B,15` loses its
   `5` and its line break, the worst time is given as 1 min, with exit code 0. The only sign is the
   missing line break, which sound files may lack too. Is that worth a warning?
3. **`--close` refuses a spot that has fixed trucks,** so roadworks there still mean editing
   parking.csv and changing it back. The message is clear. This is the open question in NOTES.md.
4. **A link to a file beside it can be called a link out.** Let `alias` be a link to the town's
   folder, and run `cd alias; mv roads.csv r.csv; ln -s "$PWD/r.csv" roads.csv`. Then `standby "$PWD"`
   works, but `standby .` and `standby ../alias` refuse the link. NOTES.md counts a link that leaves
   and comes back as a link out, though a user would say that this one stays inside.
5. **A huge fleet overruns the time limit, and is slow to heed Ctrl-C.** With 5,000 trucks among
   10,000 junctions, `--time-limit 1s` took 12 s. A Ctrl-C took 25 s to act, and a second one lost
   the report. Also, on a one-way loop of 1,000 junctions, each a spot, 5 trucks took 55 s. You've
   said that your fleet is a handful and your town isn't a loop, so these only matter if that changes.

## 2027-01-06, second review, at c260c3b
I looked where the review above didn't, and its findings still stand open. I found no wrong plan,
time, verdict or exit code, and no panic. There's one bug, in speed.

### What I tried
- Towns of up to 10,000 junctions with 2 to 8 trucks, with and without capacities and fixed trucks:
  a narrow strip, a town round a lake, grids full of ties, a table of a million times from each
  junction to each other, random networks, spider's webs, and grids with express roads or a fast
  road round the edge. The first four took 2 s at most. For the others, see the bug.
- 1,000 random towns of 20 to 150 junctions, with limits and `--close`, against a brute force of my
  own. I gave each best plan back as a fixed fleet, and it was scored with the same worst case.
- Ctrl-C in a pipeline and while the files are read, a stop and resume, SIGTERM and SIGHUP, closed
  output, and a report of 1.5 million lines into a slow pipe that doesn't block.
- Folders with odd names (not UTF-8, like an option or its value, empty, `..` after a link), chains
  and loops of links, and unseen characters in junctions' names.

### Bug
**1. In a street grid with a fast road round its edge, 3 to 5 trucks take minutes, or get no best
placement.**
- Input: a grid of two-way streets, where the road round the edge is three times as fast, and each
  junction has room for one truck. In an empty folder, save this as grid.py, and run
  `python3 grid.py 100` and then `standby . --trucks 3`.

  ```python
  import random, sys
  n, rng = int(sys.argv[1]), random.Random(1)
  roads = ["from,to,minutes"]
  for s in range(n):
      for i in range(n - 1):
          for a, b in (s * n + i, s * n + i + 1), (i * n + s, i * n + s + n):
              t = rng.uniform(0.2, 0.4) * (0.33 if s in (0, n - 1) else 1)
              roads += [f"j{a},j{b},{t:.3f}", f"j{b},j{a},{t:.3f}"]
  names = [f"j{i}" for i in range(n * n)]
  spots = ["junction,capacity"] + [name + ",1" for name in names]
  for file, rows in ("roads", roads), ("junctions", ["junction"] + names), ("parking", spots):
      open(file + ".csv", "w").write("\n".join(rows) + "\n")
  ```
- Right answer: "Best placement", in seconds. It's 18.291 min, as with trucks at j66, j5040 and
  j9969. The ticket for capacities (0774d62) says that "a handful of trucks among 10,000 junctions
  should still take seconds". README.md gives 1 s for 10 trucks in a grid of this size, and only
  warns of 15 or more trucks, or a town that's one long loop. With `1` in place of `0.33`, this town
  takes 0.1 s.
- What it did, with up to four runs sharing four cores:

  | Grid | Trucks | Ran for | Heading | Worst time | "None below" |
  |-:|-:|-:|-|-:|-:|
  | 100 | 3 | the usual minute | SEARCH CUT SHORT | 18.429 | 16.605 |
  | 100 | 3 | 9 min | SEARCH CUT SHORT | 18.36 | 16.605 |
  | 100 | 4 | the usual minute | SEARCH CUT SHORT | 15.066 | 13.605 |
  | 100 | 5 | the usual minute | SEARCH CUT SHORT | 13.699 | 11.142 |
  | 100 | 5 | 9 min | SEARCH CUT SHORT | 13.699 | 11.142 |
  | 50 | 3 | 155 s | Best placement | 9.161 | |

  So with 5 trucks, raising `--time-limit` as the report advises changed nothing. A plain exhaustive
  search of my own for 3 trucks took 2 s on the grid of 50, and 78 s on the grid of 100.
- How far it goes: these were cut short at the usual minute too, each among 10,000 junctions: the
  same grid with no `capacity` column and 3 trucks, a spider's web with a fast outer ring and 3, and
  a grid with 40 express roads and 8. A random network with 7 hadn't finished at 15 s. I only saw it
  with a thousand spots or more. With every 33rd junction a spot, 3 to 8 trucks took under 3 s.
- How much it hurts: each report said that it was cut short, and those for 3 trucks in the table are
  within 1% of the best. You once said that the search stays as it is, but that rested on README.md's
  figures, and this town has a handful of trucks and isn't one long loop.

### For the owner to decide
1. **Ctrl-C loses the report if it's piped.** With `standby town | tee plan.txt`, Ctrl-C ends `tee`
   too, so the plan so far is neither shown nor saved. The program does say that the report is
   incomplete, and exits with 4. That's how pipes work, but README.md promises a plan at Ctrl-C with
   no warning of it. `> plan.txt` and `| tee -i plan.txt` both work. SIGTERM gives no report either.
2. **A spot's name can be printed in a form that `--close` refuses.** If every file has `Mill` with an
   unseen left-to-right mark (U+200E) after it, as pasted text may, the report says `Mill�`. Both
   that and `Mill` are then refused as not being a spot, with no hint why. A tab inside a name is
   printed as `�` too. Neither README.md nor NOTES.md says that names are changed for printing.
3. **More ways into the first point of the review above.** `capacity` is also dropped without a word
   if its header cell is empty or in curly quotes, or if it's the first column and the file starts
   with two byte-order marks. Each time, both trucks were sent to a spot whose row says 0.
