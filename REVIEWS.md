# Reviews

## 2027-01-06, at b7afdd0
I found no wrong plan, time, verdict or exit code, and no panic. There's one small bug, in a message.

### What I tried
- 10,000 random towns of up to 11 junctions, against a brute force of my own. They had capacities,
  fixed trucks, `--close`, ties, roads of 0 and 1,000,000 minutes, and searches cut short.
- Odd numbers, quotes, line ends, encodings and headers, a file pasted in twice, names that look
  like options or headers, and many spellings of each option.
- The example's files cut at every byte, a file replaced during runs, links in and out with odd
  names, a named pipe, a town inside a town, the report as input, a full disk, and Ctrl-C.
- Grids, trees, stars, ring roads, loops and linked villages of up to 10,000 junctions, each a spot,
  with 2 to 14 trucks. Loops aside, up to 8 trucks took under 2 s. Also a chain of a million
  junctions, 200,000 areas, a million fixed trucks and the largest fleet.

### Bug
**1. A link out by way of `/` gets advice for programmers, if the folder is given as `.`.** It's
rare, and only the message is wrong.
- Input: in a copy of example/, with another copy at the absolute path `$OTHER`, run
  `rm roads.csv; ln -s / top; ln -s "top$OTHER/roads.csv" roads.csv; standby .`
- Right answer: just the line "standby: roads.csv: it's a link out of the folder. Remove the link,
  and copy the file in", as when the folder is given by its name. NOTES.md only allows the advice if
  the target passes through a folder named like the one that was given.
- What it did: it exited with 2 and gave that line, but first printed "A link that points outside its
  folder was denied … list the folder in package.stet as `FOLDER including $MORE_DATA` …".

### For the owner to decide
I saw each of these. README.md or NOTES.md allows them, but they could hurt. The worst is first.
1. **A misspelled `capacity` or `fixed` header drops that column without a word.** Take junctions A
   and B, roads `A,B,1` and `B,A,2`, 2 trucks, and parking rows `A,0` and `B,2`. Under the header
   `junction,capacity`, both trucks wait at B. Under `junction,capacty`, the "Best placement" has both
   at A, which has no room, and the exit code is 0. `capacity (trucks)` does the same, and so does
   `capacity` with an unseen no-break space after it. Under `fixd`, fixed trucks are moved. README.md
   says that other columns are ignored, but rule 7 in NOTES.md says that no mistake is skipped.
   Should a run name the columns of parking.csv that it ignored?
2. **A file that was cut short is used if what's left is sound.** If a last row `A,B,15` loses its
   `5` and its line break, the worst time is given as 1 min, with exit code 0. The only sign is the
   missing line break, which sound files may lack too. Is that worth a warning?
3. **`--close` refuses a spot that has fixed trucks,** so roadworks there still mean editing
   parking.csv and changing it back. The message is clear. This is the open question in NOTES.md.
4. **A link to a file beside it can be called a link out.** Let `alias` be a link to the town's
   folder, and run `cd alias; mv roads.csv r.csv; ln -s "$PWD/r.csv" roads.csv`. Then `standby "$PWD"`
   works, but `standby .` and `standby ../alias` refuse the link. NOTES.md counts a link that leaves
   and comes back as a link out, though a user would say that this one stays inside.
5. **A huge fleet overruns the time limit, and is slow to heed Ctrl-C.** With 5,000 trucks among
   10,000 junctions, `--time-limit 1s` took 12 s. A Ctrl-C took 25 s to act, and a second one lost
   the report. Also, on a one-way loop of 1,000 junctions, each a spot, 5 trucks took 55 s. You've
   said that your fleet is a handful and your town isn't a loop, so these only matter if that changes.
