# standby

`standby` tells a towing dispatcher where her trucks should wait between calls. You give it your
town's junctions, roads and parking spots, and the size of your fleet. It picks the spots that make
the slowest response to any junction as quick as it can be, even when any one truck is already out on
a job. It always measures from the truck to the breakdown, and follows the direction of each road.

## Planning where the trucks wait
Put four CSV files in a folder, as in [example/](example). Each starts with a header row.

| File | Columns | Each row is |
|-|-|-|
| junctions.csv | `junction` | a junction's name |
| roads.csv | `from,to,minutes` | a **one-way** road, so a two-way street takes two rows. Minutes are from 0 to 1000000, with at most 3 decimals |
| parking.csv | `junction`, and optionally `capacity` and `fixed` | a junction where trucks may wait. Trucks may share it, up to its capacity |
| fleet.csv | `trucks` | the fleet size, in one row |

The example's roads.csv starts like this. Its first three roads are one-way, and the next two rows
are the two directions of one street.

```
from,to,minutes
Depot,Market,3
Market,Station,2
Station,Depot,4
Market,Hospital,4
Hospital,Market,4.5
```

From the top of this project, build the program once, and then give it the folder:

    stet build -o tmp/standby
    tmp/standby example

```
Best placement for 4 trucks. No other has a lower worst time.

  truck 1 at Hospital
  truck 2 at Hospital
  truck 3 at Harbor
  truck 4 at Harbor

Worst time:    10.5 min
To junction:   Depot
Missing truck: truck 1 at Hospital
Answered by:   truck 2 at Hospital
```

So two trucks should wait at Hospital, and two at Harbor. The slowest case is a breakdown at Depot
while truck 1 is busy, and truck 2 then gets there in 10.5 minutes.

To try another fleet, or to give the search more than its usual minute, add an option:

    tmp/standby example --trucks 5 --time-limit 10m

### If there's no best placement
At the time limit, or at Ctrl-C, you get the quickest placement so far, under the heading SEARCH CUT
SHORT. **A pipe to `tee` loses that report at Ctrl-C,** which ends `tee` too. To keep it, write
`> plan.txt` or `| tee -i plan.txt` after the command.

If no placement lets two trucks reach every junction, the heading is NO PLACEMENT. The report then
names each junction that no truck or only one can wait with a route to, or else says how many trucks
it takes and where.

## Closing a spot for one run
When roadworks or a market take a spot away, name it with `--close`. No truck waits there, though
trucks may still drive through its junction, and it's served like any other. Every report then ends
with the spots that you closed, in the order of parking.csv.

    tmp/standby example --close Harbor --close Depot

```
Best placement for 4 trucks. No other has a lower worst time.

  truck 1 at Station
  truck 2 at Station
  truck 3 at Hospital
  truck 4 at Hospital

Worst time:    14 min
To junction:   Airport
Missing truck: truck 1 at Station
Answered by:   truck 2 at Station

Closed for this run:
  Depot
  Harbor
```

- **Each `--close` names one spot,** commas included, as in `--close "Mill Lane, north"`. Naming a
  spot twice, or one whose capacity is already 0, is harmless.
- **The name has to match exactly,** apart from spaces around it. One that isn't a spot in
  parking.csv is refused.
- **A spot with fixed trucks is refused,** since they have to stay there. To close it, first clear
  its `fixed` cell.

## Limited room, and trucks that stay put
parking.csv may have either or both of these columns. Each cell is empty, or a whole number from 0
to 1000. A spot that fills either cell can only have one row.

| Column | Meaning | If it's empty |
|-|-|-|
| `capacity` | The most trucks that may wait there. 0 closes the spot | No limit |
| `fixed` | How many trucks must wait there. They're part of the fleet, take up room, and may be busy like any other. Others may join them | 0 |

With this as the example's parking.csv, Depot is closed, Station and Hospital take one truck each,
and one has to stay at Hospital:

```
junction,capacity,fixed
Depot,0,
Station,1,
Hospital,1,1
Harbor,,
```
```
Best placement for 4 trucks (1 fixed). No other has a lower worst time.

  truck 1 at Station
  truck 2 at Hospital (fixed)
  truck 3 at Harbor
  truck 4 at Harbor

Worst time:    19.5 min
To junction:   Hilltop
Missing truck: truck 2 at Hospital
Answered by:   truck 1 at Station
```

### Scoring your own placement
Fix every truck where it waits today, so that `fixed` adds up to the fleet size in fleet.csv or
`--trucks`. You get its worst time whatever the time limit, or NO PLACEMENT if some junction doesn't
have two trucks that can reach it. Here is one such parking.csv for the example, and its report:

```
junction,fixed
Depot,1
Hospital,1
Harbor,2
```
```
Your own placement of 4 trucks. No other was tried.

  truck 1 at Depot (fixed)
  truck 2 at Hospital (fixed)
  truck 3 at Harbor (fixed)
  truck 4 at Harbor (fixed)

Worst time:    15.5 min
To junction:   Hilltop
Missing truck: truck 2 at Hospital
Answered by:   truck 1 at Depot
```

## Rules for the files
A mistake in a file is refused with a message that says where it is, and you get no report. Columns
that the program doesn't use are ignored, except in parking.csv.

- **Each header in parking.csv is `junction`, `capacity` or `fixed`, or starts with `note`,** in any
  case and apart from spaces around it. Any other is refused, so write `address` as `note: address`.
  An empty header is harmless until a row fills its column.
- **A junction's name has to print exactly.** One with a tab, another control character or an unseen
  direction mark is refused, with the character's code, like U+200E. Any script will do, and spaces
  and tabs around a name are dropped.
- **Each row is one line.** A cell may be in quotes, with commas and doubled quotes inside, but it
  can't have several lines. A quote that isn't closed on its line is refused, with the line's number.
- **Files are in UTF-8.** Any other is refused, with the line of its first bad byte.
- **Files are in the folder.** A link that leads out of it is refused, so copy that file in. So is a
  link whose target starts with `/`, wherever it leads, at any step from the folder to a file. Other
  links that stay inside are followed, and you may give the folder itself in any way.
- **A file that was cut short can look sound.** If a last row `A,B,15` loses its `5`, that road takes
  1 minute, and whole rows can go missing too. The program can't tell, so it uses what's there.

## Exit codes
| Code | Meaning |
|-|-|
| 0 | The placement is the best, or is your own |
| 1 | No placement lets two trucks reach every junction |
| 2 | A file or an option is wrong |
| 3 | The search was cut short |
| 4 | The report couldn't be written |

## How large a town
These times to find the best placement are for made-up street grids (test/make_city.py).

| Junctions | Parking spots | Trucks | Time |
|-:|-:|-:|-:|
| 10,000 | 10,000 | 10 | under 1 s |
| 10,000 | 10,000, each with room for one | 10 | 1 s |
| 10,000 | 300 | 25 | 3 s |
| 100,000 | 2,000 | 10 | 9 s |
| 1,000,000 | 5,000 | 5 | 50 s, in 275 MB |

With 15 or more trucks and many hundreds of spots, expect that the search may be cut short.

A fast ring road makes a town harder. These grids have an edge road that's three times as fast, and a
spot at every junction (test/make_ring.py).

| Grid | Room at each spot | 3 trucks | 4 trucks | 5 trucks |
|-|-|-:|-:|-:|
| 50 by 50 | for one | under 1 s | under 1 s | 3 s |
| 50 by 50 | no limit | under 1 s | 1 s | 2 s |
| 100 by 100 | for one | 2 s | 6 s | 10 s |
| 100 by 100 | no limit | 2 s | 3 s | 11 s |

**In these towns, 6 or more trucks are still cut short** at the usual minute, not counting fixed ones.
That was so for each fleet that was tried, from 6 to 14.

A town that's one long loop is hard too. With a spot at each of 2,000 junctions, 2 trucks take half a
minute, 3 to 5 take under 10 s, and 6 are cut short. With 200 spots on a loop of 4,000, it's under
1 s.

Even a search that's cut short has to time each truck. Among 100,000 junctions, 500 trucks take 15 s
however low the time limit is.

## What's proved, and what's only tested
You can rely on these five things. The compiler proves them for every town that the program answers.

1. **The worst time is true.** Whichever truck is busy, another can reach any junction within it.
2. **"Best placement" means best.** No other placement that keeps to your limits has a lower worst
   time. A search that ended before it could show that says SEARCH CUT SHORT.
3. **No junction is left out.** Either two trucks can reach every one, or no placement can do that,
   and the heading is NO PLACEMENT.
4. **Every plan keeps to your limits,** even one that was cut short: your fleet, your spots, their
   capacities, the fixed trucks and the spots that you closed.
5. **No row of your files is skipped,** unless it's blank. The plan is for the town that they give.

The proofs cover the answer that the program works out, its exit code, and the first words of the
report's heading. **Printing the rest of the report is only tested:** its names, numbers, "(fixed)"
marks, leftover trucks and list of closed spots. So are opening the right files, the words for a
mistake, and that the search finishes. Travel times come from a library, and are
[checked on every call](#where-the-proofs-stop).

### The proved rules in full
**A placement**
- Every plan, even one cut short, is *allowed*: trucks only wait at parking spots, no spot has more
  than its capacity or fewer than are fixed there, and there are no more than the fleet has.
- No truck is left over unless every spot is full or has at least two.
- Whichever truck is busy, another can drive to any junction within the worst time, following each
  road's direction. So a plan leaves no junction out.
- While the "Missing truck" is busy, the quickest response to the junction that's named takes exactly
  the worst time, and the "Answered by" truck gets there in that time. No earlier junction in the
  file takes that long.
- If the report is headed "Best placement", no allowed placement has a lower worst time.
- A plan is headed "Your own placement" exactly when the whole fleet is fixed.
- Any other plan is headed SEARCH CUT SHORT. If it says that "none has a worst time below" some
  figure, no allowed placement does.

**No placement**
- The heading is NO PLACEMENT exactly when no allowed placement lets two trucks reach every junction.
- If some junctions have no route from any open spot, or from just one whose capacity is 1, exactly
  those are listed, in the order of the file, and more trucks wouldn't help.
- Otherwise the fleet is too small. The number of trucks that's said to be needed is enough, and one
  fewer isn't. It counts the fixed trucks, and as many more as it takes to have two in each *area*:
  a group of junctions that can all reach each other, and that no road enters. No area is missed.

**The files**
- Every line below a header that isn't blank is one row of its own, so no line hides another. A line
  ends at an LF or a CR LF. Refusing a CR alone is only tested.
- The town has every junction, road and spot in those rows, and nothing else. Each road has its own
  row's direction and time, and each spot its own row's `capacity` and `fixed`.
- Nothing in those rows of parking.csv is ignored, unless it's under a note's header.
- No junction's name has a character that Stet's library calls unsafe to print.
- The fleet size comes from `--trucks`, or else from fleet.csv's one row, and is at least the number
  of fixed trucks.

**Closed spots**
- You only get a report if each `--close` names a spot that has no fixed trucks.
- The name that's refused is the first that isn't a spot. If all are spots, a name is only refused
  for its fixed trucks.
- The spots that you named have a capacity of 0 for the run, and so in all the rules above. The
  junctions, the roads and the other spots stay as the files give them.
- No plan, even one cut short, has a truck at a spot that you named.

**The exit code** is 0, 1 or 3 to match the heading, or 4 if the report couldn't be written. A file
or a name to close that's refused gets 2, and no report.

### Where the proofs stop
- The travel times and the areas come from a library, and are **checked on every call**. The program
  also checks that it missed no road in finding which spots reach each junction, that each area has
  room for its two trucks, and that numbering the trucks doesn't change the worst time. The rules on
  routes, times and areas rest on those checks. If one failed, the program would stop with no report.
- The proofs start from each file's text and the options' values, and rely on Stet's libraries for
  what a line, a line's CSV cells or a decimal number is. They don't say which files have to be
  accepted.

### Only tested
- That the right files are opened, that sound ones are accepted, and that a mistake is refused with
  its file and line. Random towns are written as CSV in many spellings, with and without a mistake.
- That a quote that's still open at an LF, a CR LF or a CR is refused, on the line where it opened,
  and that a file that isn't UTF-8 is refused on the line of its first bad byte.
- That an unknown header in parking.csv is refused even over an empty column.
- That a name is only refused for a character that can't be printed, and that a report has every name
  exactly as the files do.
- That each `--close` on the command line is read as one name, with none dropped, and the words that
  refuse a name.
- That a link out of the folder, or one whose target starts with `/`, is refused in one line however
  the folder is given, and that any other is followed. That nothing outside is read is enforced as
  the program runs, by its limits in package.stet.
- The report's words. On random towns the whole report and the exit code are compared with a slow
  model that tries every placement, and on large towns the built program's figures are checked.
- That the search finishes, that it's only cut short by the time limit or Ctrl-C, and that the checks
  above never stop the program.
- That only fixed trucks take a spot above two, that the trucks and the areas are listed in the order
  of their files, and that of equally near trucks the lower number counts as nearer.
- That a finished search gives the same placement for the same files, however near the time limit
  came. The compiler also rules out the search's using a clock or random numbers of its own.
