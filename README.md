# standby

Picks where tow trucks should wait on a network of one-way roads, so that the slowest response to
any junction is as quick as it can be, even when any one truck is already out on a job.

    stet build -o tmp/standby
    tmp/standby example

```
Best placement for 4 trucks. No other has a lower worst time.

  truck 1 at Hospital
  truck 2 at Hospital
  truck 3 at Harbor
  truck 4 at Harbor

Worst time:    10.5 min
To junction:   Depot
Missing truck: truck 1 at Hospital
Answered by:   truck 2 at Hospital
```

To try another fleet, or to give the search more than its usual minute:

    tmp/standby example --trucks 5 --time-limit 10m

At the time limit, or at Ctrl-C, you get the quickest placement so far, under the heading SEARCH CUT
SHORT. If no placement lets two trucks reach every junction, the heading is NO PLACEMENT, and the
report names each junction that can't be reached, or else says how many trucks it takes and where.

## The files
The folder has four CSV files in UTF-8, as in [example/](example). Each starts with a header row,
and other columns are ignored.

| File | Columns | Each row is |
|-|-|-|
| junctions.csv | `junction` | a junction's name |
| roads.csv | `from,to,minutes` | a **one-way** road, so a two-way street takes two rows. Minutes are from 0 to 1000000, with at most 3 decimals |
| parking.csv | `junction` | a junction where trucks may wait. Trucks may share it |
| fleet.csv | `trucks` | the fleet size, in one row |

## Exit codes
| Code | Meaning |
|-|-|
| 0 | The placement is the best |
| 1 | No placement lets two trucks reach every junction |
| 2 | A file or an option is wrong |
| 3 | The search was cut short |
| 4 | The report couldn't be written |

## How large a town
These times to find the best placement are for made-up street grids (test/make_city.py).

| Junctions | Parking spots | Trucks | Time |
|-:|-:|-:|-:|
| 10,000 | 10,000 | 10 | under 1 s |
| 10,000 | 300 | 25 | 3 s |
| 100,000 | 2,000 | 10 | 9 s |
| 1,000,000 | 5,000 | 5 | 50 s, in 250 MB |

With 15 or more trucks and many hundreds of spots, expect that the search may be cut short.

## What's proved
For any town that has been read, and any plan that the search returns:
- Trucks only wait where parking is allowed, and there are no more than the fleet has.
- Whichever truck is busy, another can drive to any junction within the worst time, following each
  road's direction. So a plan leaves no junction out.
- Without the missing truck that's named, the junction that's named takes exactly the worst time,
  and the truck that's said to answer gets there in that time.
- If the plan counts as best, no allowed placement has a lower worst time. If it was cut short, none
  has one below the bound that it gives.

The last three rest on the travel times, which come from a library and are **checked on every
call**. The program would stop rather than use a wrong one.

**Only tested:** reading the files; the report's words and the exit codes; the time limit and
Ctrl-C; that the search finishes; that it places the whole fleet; and that NO PLACEMENT is only said
when it's true, with the right junctions. The search and that verdict are compared with trying every
placement on small random towns, and the built program's figures are checked on large ones.
