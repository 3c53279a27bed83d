// These tests run the real main on a simulated machine.
import random
import shlex
import sockets { FakeSignals }
import server/scenarios { CommandResult, read_file_bytes, run_command, start_command, write_file }
import ./testing/drawn { draw_town, each_drawn_town, sheets_of, spelled_folder }
import ./testing/folders { Folder, lane, long_ring, ring, shortcut, street, two_spots }
import ./testing/model { fixed_of }
import ./testing/model_report { check_closed_report, check_report }
import ./testing/towns { town_of }
import ./testing/words { bad_header, bad_minutes, not_utf8, open_quote, repeated_spot, unprintable }

// Runs the scene on a machine that has these files in the folder "town".
fn with_town(folder: Folder, scene: fn()) {
  scenarios.run(
    main,
    autostart: false,
    files: [
      ("town/junctions.csv", folder.junctions),
      ("town/roads.csv", folder.roads),
      ("town/parking.csv", folder.parking),
      ("town/fleet.csv", folder.fleet),
    ],
    scene,
  )
}

test "the report has the placement, the worst time and what causes it" with scenarios {
  with_town(ring, () => {
    expect run_command("town") == CommandResult {
      stdout: """
        Best placement for 2 trucks. No other has a lower worst time.

          truck 1 at Depot
          truck 2 at Depot

        Worst time:    8.5 min
        To junction:   Farm
        Missing truck: truck 1 at Depot
        Answered by:   truck 2 at Depot

        """,
    }
  })
}

test "--trucks stands in for the fleet's file" with scenarios {
  with_town(Folder { ..ring, fleet: "not read" }, () => {
    said = run_command("town --trucks 7").stdout
    expect said.starts_with("Best placement for 7 trucks.")
    expect said.contains("  truck 4 at Quay\n  3 trucks more at any parking spot")
  })
}

test "a search that runs out of time says so, and still covers the town" with scenarios {
  with_town(Folder { ..ring, parking: "junction\nMill\nDepot\n" }, () => {
    expect run_command("town --time-limit 0s") == CommandResult {
      exit_code: 3,
      stdout: """
        SEARCH CUT SHORT. A placement of 2 trucks may exist that beats this one.
        To search for longer, raise --time-limit.

          truck 1 at Depot
          truck 2 at Depot

        Worst time:    8.5 min
        To junction:   Farm
        Missing truck: truck 1 at Depot
        Answered by:   truck 2 at Depot

        """,
    }

    expect run_command("town").stdout.contains("Worst time:    7 min")
  })
}

test "running out of time doesn't hide that there's no placement" with scenarios {
  with_town(ring, () => {
    expect run_command("town --trucks 1 --time-limit 0s").exit_code == 1
  })
}

test "one truck is never enough" with scenarios {
  with_town(ring, () => {
    expect run_command("town --trucks 1") == CommandResult {
      exit_code: 1,
      stdout: """
        NO PLACEMENT of 1 truck lets two trucks reach every junction.

        It takes at least 2 trucks, as one may be busy.

        """,
    }
  })
}

test "junctions that are cut off are named, until there are spots and trucks for them"
    with scenarios {
  folder = Folder { ..ring, junctions: "junction\nDepot\nMill\nQuay\nFarm\nIsle\nCove\n" }
  with_town(folder, () => {
    expect run_command("town") == CommandResult {
      exit_code: 1,
      stdout: """
        NO PLACEMENT of 2 trucks lets two trucks reach every junction.

        More trucks won't help. No parking spot has a route to:
          Isle
          Cove

        """,
    }

    write_file("town/parking.csv", "junction\nDepot\nIsle\nCove\n")
    expect run_command("town --trucks 5") == CommandResult {
      exit_code: 1,
      stdout: """
        NO PLACEMENT of 5 trucks lets two trucks reach every junction.

        It takes at least 6 trucks. No road leads into these areas, so each needs two of its own:
          Depot, and 3 other junctions that can reach it
          Isle
          Cove

        """,
    }

    expect run_command("town --trucks 6").exit_code == 0
  })
}

test "a name can't forge a line of the report" with scenarios {
  folder = Folder { ..ring, junctions: "junction\nDepot\nMill\nQuay\nFarm\n\"x\u{b}Best\u{1b}\"\n" }
  with_town(folder, () => {
    expect run_command("town") == refusal("junctions.csv, line 6: {unprintable("U+000B")}")
  })
}

test "bad input gets a message and no report" with scenarios {
  with_town(ring, () => {
    expect run_command("city") == CommandResult {
      exit_code: 2,
      stderr: "standby: city/junctions.csv: no such file or folder\n",
    }

    expect run_command("town --trucks -1").exit_code == 2
    write_file("town/parking.csv", "junction\nDepot\nKey\n")
    expect run_command("town") == CommandResult {
      exit_code: 2,
      stderr: "standby: parking.csv, line 3: \"Key\" isn't in junctions.csv\n",
    }
  })
}

fn refusal(message: Str) -> CommandResult {
  CommandResult { exit_code: 2, stderr: "standby: {message}\n" }
}

test "a quote that isn't closed on its line is refused, so that it hides no rows" with scenarios {
  (name, line, text) = each(
    ("junctions.csv", 4, "junction,note\nA,town\nB,town\nC,\"North\nIsle,bridge 90\"\n"),
    ("junctions.csv", 3, "junction,note\nA,town\nB,\"North\nC,bridge 90\" high\n"),
    ("junctions.csv", 4, "junction,note\nA,town\nB,town\n,\"\n\"\nC,town\n"),
    ("roads.csv", 3, "from,to,minutes,note\nA,B,1,\nA,C,9,\"Old road\nB,C,1,bridge 90\"\n"),
    ("parking.csv", 3, "junction,note\r\n\r\nA,\"Behind the garage\r\nKey at the desk\"\r\n"),
    ("fleet.csv", 1, "trucks,\"checked\nby\"\n2,office\n"),
  )

  with_town(shortcut, () => {
    write_file("town/{name}", text)
    expect run_command("town") == refusal("{name}, line {line}: {open_quote}")
  })
}

test "quoted cells on one line keep their commas and quotes, and hide no rows" with scenarios {
  folder = Folder {
    ..shortcut,
    roads: "from,to,minutes,note\nA,B,1,\nA,C,9,\"\"\"Old\"\" road, slow\"\nB,C,1,\"bridge 90\"\"\"\n",
    fleet: "trucks,\"checked\nby\"\n5,office\n",  // This isn't read.
  }

  with_town(folder, () => {
    expect run_command("town --trucks 2") == CommandResult {
      stdout: """
        Best placement for 2 trucks. No other has a lower worst time.

          truck 1 at A
          truck 2 at A

        Worst time:    2 min
        To junction:   C
        Missing truck: truck 1 at A
        Answered by:   truck 2 at A

        """,
    }
  })
}

test "a junction after a quoted note isn't left out" with scenarios {
  folder = Folder {
    ..shortcut,
    junctions: "junction,note\nA,town\nB,town\nC,\"North, by the river\"\nIsle,\"bridge 90\"\"\"\n",
  }

  with_town(folder, () => {
    expect run_command("town") == CommandResult {
      exit_code: 1,
      stdout: """
        NO PLACEMENT of 2 trucks lets two trucks reach every junction.

        More trucks won't help. No parking spot has a route to:
          Isle

        """,
    }
  })
}

test "a file that isn't UTF-8 is refused with its line" with scenarios {
  with_town(ring, () => {
    write_file("town/junctions.csv", concat(["junction\nDepot\nMill\nQuay\nCaf", [0xe9], "\n"]))
    expect run_command("town") == refusal("junctions.csv, line 5: {not_utf8}")
  })
}

// Latin-1's é, UTF-16's mark, a stray second byte, a character cut short, and a surrogate.
const bad_bytes: List<List<u8>> = [[0xe9], [0xff, 0xfe], [0x80], [0xe2, 0x82], [0xed, 0xa0, 0x80]]

test "the first bad byte is pointed out, on any line of any file" (seed: u64) with scenarios {
  var rng = random.new(seed)
  with_town(ring, () => {
    sheets = sheets_of(edit rng, draw_town(edit rng, 6), 2)
    for file in input.File.all {
      name = file.file_name()
      sound = read_file_bytes("town/{name}") else panic("the town has every file")
      text = sheets[Int(file)].spell(edit rng).text
      var lines = text.split('\n').map(line => copy line.trim_suffix("\r").bytes)
      first = rng.below(lines.size)
      bad = bad_bytes[rng.below(bad_bytes.size)]
      lines[first] = if rng.chance(0.5) { bad + lines[first] } else { lines[first] + bad }
      if rng.chance(0.5) { lines[rng.between(first, lines.size - 1)].push(0xff) }

      ending = ["\n", "\r\n", "\r"][rng.below(3)]
      write_file("town/{name}", lines.join(ending.bytes))
      expect run_command("town") == refusal("{name}, line {first + 1}: {not_utf8}")
      write_file("town/{name}", sound)
    }
  })
}

test "a report that can't be written isn't a success" with scenarios {
  with_town(ring, () => {
    process = start_command("town")
    process.close_output()
    expect process.wait_for_exit(1m) == 4
  })
}

fn too_many_fixed(fixed: Int, fleet: Int) -> CommandResult {
  refusal(
    "parking.csv: the \"fixed\" column adds up to {fixed}, but the fleet size is only {fleet}"
  )
}

test "drawn files get the model's report and exit code" (seed: u64) with scenarios {
  var rng = random.new(seed)
  town = each_drawn_town(edit rng, 6)
  for fleet in 0..=6 {
    with_town(spelled_folder(edit rng, town, fleet), () => {
      finished = run_command("town")
      if fleet < fixed_of(town).size {
        expect finished == too_many_fixed(fixed_of(town).size, fleet)
        return
      }

      expect finished.exit_code == check_report(town, fleet, finished.stdout)
      expect finished.exit_code != 3 and finished.stderr == ""

      expect run_command("town --time-limit 1h") == finished

      hurried = run_command("town --time-limit 0s")
      expect hurried.exit_code == check_report(town, fleet, hurried.stdout)
      expect hurried.stderr == ""
    })
  }
}

test "Ctrl-C doesn't take the exit code from NO PLACEMENT" with Signals = FakeSignals.new() {
  Signals.scheduled.push(:int)
  (ending, _) = answer(town_of(1, [], [0]), 1, 1m)
  expect ending == :no_placement and Signals.exit_signal is none
}

test "two lay-bys stand in for a pair" with scenarios {
  folder = Folder {
    junctions: street.junctions + "Shed\n",
    roads: street.roads + "Shed,Center,0.5\nCenter,Shed,0.5\n",
    parking: "junction,capacity\nWest,\nShed,1\nPark,0\nCenter,1\nEast,2\n",
  }

  with_town(folder, () => {
    expect run_command("town") == CommandResult {
      stdout: """
        Best placement for 2 trucks. No other has a lower worst time.

          truck 1 at Shed
          truck 2 at Center

        Worst time:    8.5 min
        To junction:   West
        Missing truck: truck 2 at Center
        Answered by:   truck 1 at Shed

        """,
    }
  })
}

test "junctions that no truck or only one can wait for are listed apart" with scenarios {
  folder = Folder {
    junctions: "junction\nFarm\nIsle\nHill\nTown\n",
    roads: "from,to,minutes\nHill,Farm,4\nHill,Town,5\n",
    parking: "junction,capacity\nIsle,0\nHill,1\nTown,1\n",
    fleet: "trucks\n4\n",
  }

  with_town(folder, () => {
    expect run_command("town") == CommandResult {
      exit_code: 1,
      stdout: """
        NO PLACEMENT of 4 trucks lets two trucks reach every junction.

        More trucks won't help. No parking spot has a route to:
          Isle

        More trucks won't help. Only one truck can wait with a route to:
          Farm
          Hill

        """,
    }
  })
}

test "other trucks may join a fixed one" with scenarios {
  folder = Folder {
    ..street,
    parking: "Junction,Fixed,note,Capacity\nEast,1,contract,\nCenter,,,1\nMill,0,,1\nWest,,,1\n",
    fleet: "trucks\n4\n",
  }

  with_town(folder, () => {
    expect run_command("town") == CommandResult {
      stdout: """
        Best placement for 4 trucks (1 fixed). No other has a lower worst time.

          truck 1 at East (fixed)
          truck 2 at East
          truck 3 at Mill
          truck 4 at West

        Worst time:    7 min
        To junction:   Park
        Missing truck: truck 3 at Mill
        Answered by:   truck 1 at East

        """,
    }
  })
}

test "my own placement is scored, whatever the time limit" with scenarios {
  folder = Folder {
    ..street,
    parking: "junction,fixed\nEast,1\nCenter,\nWest,2\n",
    fleet: "trucks\n5\n",
  }

  with_town(folder, () => {
    expect run_command("town --trucks 3 --time-limit 0s") == CommandResult {
      stdout: """
        Your own placement of 3 trucks. No other was tried.

          truck 1 at East (fixed)
          truck 2 at West (fixed)
          truck 3 at West (fixed)

        Worst time:    13.5 min
        To junction:   East
        Missing truck: truck 1 at East
        Answered by:   truck 2 at West

        """,
    }
  })
}

test "leftover trucks are split into those that fit and those that don't" with scenarios {
  folder = Folder {
    ..street,
    parking: "junction,capacity,fixed\nPark,4,3\nMill,3,1\nEast,1,\nWest,0,\n",
    fleet: "trucks\n9\n",
  }

  with_town(folder, () => {
    expect run_command("town") == CommandResult {
      stdout: """
        Best placement for 9 trucks (4 fixed). No other has a lower worst time.

          truck 1 at Park (fixed)
          truck 2 at Park (fixed)
          truck 3 at Park (fixed)
          truck 4 at Mill (fixed)
          truck 5 at Mill
          truck 6 at East
          2 trucks more at any parking spot with room, since a third truck at a spot never helps
          1 truck more with no room at any parking spot

        Worst time:    6.5 min
        To junction:   East
        Missing truck: truck 6 at East
        Answered by:   truck 1 at Park

        """,
    }
  })
}

test "the smallest fleet leaves the fixed trucks where they are" with scenarios {
  folder = Folder {
    junctions: "junction\nTown\nHill\nQuarry\n",
    roads: "from,to,minutes\nHill,Quarry,2\nQuarry,Hill,2\nHill,Town,5\n",
    parking: "junction,capacity,fixed\nTown,,1\nHill,1,1\nQuarry,1,\n",
  }

  with_town(folder, () => {
    expect run_command("town") == CommandResult {
      exit_code: 1,
      stdout: """
        NO PLACEMENT of 2 trucks (2 fixed) lets two trucks reach every junction.

        It takes at least 3 trucks (2 fixed). No road leads into these areas, so each needs two of its own:
          Hill, and 1 other junction that can reach it

        """,
    }
  })
}

test "a repeated spot with limits, and more fixed trucks than the fleet, are refused"
    with scenarios {
  folder = Folder {
    ..street,
    parking: "junction,capacity,fixed\nMill,1,\nPark,2,2\nMill,1,\n",
    fleet: "trucks\n4\n",
  }

  with_town(folder, () => {
    expect run_command("town") == refusal("parking.csv, line 4: {repeated_spot("Mill")}")

    write_file("town/parking.csv", "junction,fixed\nMill,2\nPark,1\n")
    expect run_command("town --trucks 2") == too_many_fixed(3, 2)
  })
}

test "trucks drive through a closed spot, but don't wait there" with scenarios {
  with_town(Folder { ..street, parking: "junction\nWest\nCenter\nPark\nEast\n" }, () => {
    expect run_command("town --close Center") == CommandResult {
      stdout: """
        Best placement for 2 trucks. No other has a lower worst time.

          truck 1 at Park
          truck 2 at Park

        Worst time:    9.5 min
        To junction:   West
        Missing truck: truck 1 at Park
        Answered by:   truck 2 at Park

        Closed for this run:
          Center

        """,
    }
  })
}

test "closed spots are listed once each, in the order of parking.csv" with scenarios {
  mill_lane = `"Mill Lane, north"`
  folder = Folder {
    junctions: street.junctions.replace("Mill", mill_lane),
    roads: street.roads.replace("Mill", mill_lane),
    parking: street.parking.replace("Mill", mill_lane),
  }

  with_town(folder, () => {
    said =
      run_command("town --close Park --close 'Mill Lane, north' --close ' Center ' --close Park")
    expect said == CommandResult {
      stdout: """
        Best placement for 2 trucks. No other has a lower worst time.

          truck 1 at West
          truck 2 at West

        Worst time:    13.5 min
        To junction:   East
        Missing truck: truck 1 at West
        Answered by:   truck 2 at West

        Closed for this run:
          Mill Lane, north
          Center
          Park

        """,
    }
  })
}

test "a spot with no room may be closed, and is only listed if it's named" with scenarios {
  folder = Folder {
    ..street,
    parking: "junction,capacity\nEast,0\nCenter,1\nMill,1\nWest,\nPark,0\n",
  }

  with_town(folder, () => {
    expect run_command("town --close Park") == CommandResult {
      stdout: """
        Best placement for 2 trucks. No other has a lower worst time.

          truck 1 at Center
          truck 2 at Mill

        Worst time:    11.5 min
        To junction:   East
        Missing truck: truck 1 at Center
        Answered by:   truck 2 at Mill

        Closed for this run:
          Park

        """,
    }
  })
}

test "with a spot closed, leftover trucks need a spot with room" with scenarios {
  with_town(Folder { ..street, parking: "junction\nWest\nCenter\n", fleet: "trucks\n5\n" }, () => {
    expect run_command("town --close Center") == CommandResult {
      stdout: """
        Best placement for 5 trucks. No other has a lower worst time.

          truck 1 at West
          truck 2 at West
          3 trucks more at any parking spot with room, since a third truck at a spot never helps

        Worst time:    13.5 min
        To junction:   East
        Missing truck: truck 1 at West
        Answered by:   truck 2 at West

        Closed for this run:
          Center

        """,
    }
  })
}

test "a closed spot has no room for leftover trucks" with scenarios {
  folder = Folder {
    ..street,
    parking: "junction,capacity,fixed\nEast,1,1\nCenter,,\nMill,2,\n",
    fleet: "trucks\n4\n",
  }

  with_town(folder, () => {
    expect run_command("town --close Center") == CommandResult {
      stdout: """
        Best placement for 4 trucks (1 fixed). No other has a lower worst time.

          truck 1 at East (fixed)
          truck 2 at Mill
          truck 3 at Mill
          1 truck more with no room at any parking spot

        Worst time:    11.5 min
        To junction:   East
        Missing truck: truck 1 at East
        Answered by:   truck 2 at Mill

        Closed for this run:
          Center

        """,
    }
  })
}

test "NO PLACEMENT counts only the spots that are still open" with scenarios {
  folder = Folder {
    junctions: "junction\nFarm\nIsle\nHill\nQuarry\nTown\n",
    roads: "from,to,minutes\nHill,Farm,4\nHill,Town,5\nHill,Quarry,2\nQuarry,Hill,2\n",
    parking: "junction,capacity\nQuarry,\nIsle,\nHill,1\nTown,\n",
    fleet: "trucks\n4\n",
  }

  with_town(folder, () => {
    expect run_command("town --close Isle --close Quarry") == CommandResult {
      exit_code: 1,
      stdout: """
        NO PLACEMENT of 4 trucks lets two trucks reach every junction.

        More trucks won't help. No parking spot has a route to:
          Isle

        More trucks won't help. Only one truck can wait with a route to:
          Farm
          Hill
          Quarry

        Closed for this run:
          Quarry
          Isle

        """,
    }
  })
}

fn not_a_spot(name: Str) -> CommandResult {
  refusal("--close: \"{name}\" isn't a spot in parking.csv")
}

test "the first name to close that isn't a spot is refused, even if it's a junction"
    with scenarios {
  with_town(Folder { ..street, parking: "junction\nWest\nCenter\nPark\n" }, () => {
    expect run_command("town --close Park --close Mill --close East") == not_a_spot("Mill")
    for name in ["center", "Cent", "West,Park", "Park\u{a0}", "", " ", "--help"] {
      expect run_command("town --close '{name}'") == not_a_spot(name)
    }

    expect run_command("town --trucks 1 --close Mill") == not_a_spot("Mill")
    expect run_command("town --close") is CommandResult { exit_code: 2, stdout: "", .. }
  })
}

test "a spot whose name starts with a dash can be closed" with scenarios {
  folder = Folder {
    junctions: street.junctions + "-x\n",
    roads: street.roads + "Park,-x,1\n",
    parking: "junction\n-x\nWest\n",
  }

  with_town(folder, () => {
    expect run_command("town --close -x").stdout.ends_with("\n\nClosed for this run:\n  -x\n")
  })
}

test "a spot with a fixed truck can't be closed, though others beside it can" with scenarios {
  with_town(Folder { ..street, parking: "junction,fixed\nEast,1\nCenter,0\nWest,1\n" }, () => {
    expect run_command("town --close West --close Center --close East") == refusal(
      `--close: "East" has a fixed truck. To close it, clear its "fixed" cell in parking.csv`
    )

    expect run_command("town --close East --close Mill") == not_a_spot("Mill")
    expect run_command("town --close East --trucks 1") == too_many_fixed(2, 1)
    expect run_command("town --close Center")
      == CommandResult { stdout: run_command("town").stdout + "\nClosed for this run:\n  Center\n" }
  })
}

test "drawn files with spots closed get the model's report and exit code" (seed: u64)
    with scenarios {
  var rng = random.new(seed)
  town = each_drawn_town(edit rng, 6)
  free = town.spots.filter(spot => not fixed_of(town).has(spot))
  if free.is_empty() { return }

  fleet = fixed_of(town).size + rng.below(6)
  closed = List.filled_by(rng.between(1, 3), _ => free[rng.below(free.size)])
  var words: List<Text> = ["town"]
  for spot in closed {
    words.push("--close")
    words.push(" ".repeat(rng.below(2)) + town.names[spot] + " ".repeat(rng.below(2)))
  }

  with_town(spelled_folder(edit rng, town, fleet), () => {
    for time_limit in ["1m", "0s"] {
      said = run_command("{shlex.join(words)} --time-limit {time_limit}")
      expect said.exit_code == check_closed_report(town, fleet, closed, said.stdout)
      expect said.stderr == "" and (said.exit_code != 3 or time_limit == "0s")
    }
  })
}

test "a misspelled or missing header doesn't drop a spot's limits" with scenarios {
  (parking, line, problem) = each(
    ("junction,capacty\nA,0\nB,2\n", 1, bad_header("capacty")),
    ("\n\njunction,capacity,fixd\nA,1,\nB,2,\n", 3, bad_header("fixd")),
    ("junction,capacity\u{a0}\nA,0\nB,2\n", 1, bad_header("capacity\u{a0}", "U+00A0")),
    ("junction,\nB,\n\nA,0\n", 4, copy `"0" is in column 2, which has no header`),
  )

  with_town(Folder { ..two_spots, parking }, () => {
    expect run_command("town") == refusal("parking.csv, line {line}: {problem}")
  })
}

test "notes and empty columns are harmless, as are the other files' spare ones" with scenarios {
  folder = Folder {
    junctions: "junction,district\nA,north\nB,south\n",
    roads: "from,to,minutes,\nA,B,1,bridge\nB,A,2,tunnel",
    parking: "Notes,junction,, Capacity ,note: address,\nmarket,A,,0,1 High St,\n,B, ,2,2 Low St,",
    fleet: "trucks,shift\n2,night\n",
  }

  with_town(folder, () => {
    expect run_command("town") == CommandResult {
      stdout: """
        Best placement for 2 trucks. No other has a lower worst time.

          truck 1 at B
          truck 2 at B

        Worst time:    2 min
        To junction:   A
        Missing truck: truck 1 at B
        Answered by:   truck 2 at B

        """,
    }
  })
}

test "a name that a report would garble is refused" with scenarios {
  (name, code) = each(("Mill\u{200e}", "U+200E"), ("Mill\tLane", "U+0009"))
  folder = Folder {
    junctions: "junction\nA\n{name}\n",
    roads: "from,to,minutes\nA,{name},2\n{name},A,1\n",
    parking: "junction\nA\n" + each("", name),
  }

  with_town(folder, () => {
    expect run_command("town") == refusal("junctions.csv, line 3: {unprintable(code)}")
  })
}

test "names in any script are printed as they are, and can be closed" with scenarios {
  (cafe, fork, station) = ("Café\u{a0}Nord", "سه\u{200c}راه", "駅前")
  folder = Folder {
    junctions: "junction,note\n\t{cafe}\t,by the\tbridge\u{200e}\n{fork},\n{station},\n",
    roads: "from,to,minutes\n{cafe},{fork},2\n{fork},{cafe},1\n{fork},{station},3\n{station},{fork},4.5\n",
    parking: "junction\n{cafe}\n{fork}\n{station}\n",
  }

  with_town(folder, () => {
    expect run_command("town --close {fork}") == CommandResult {
      stdout: """
        Best placement for 2 trucks. No other has a lower worst time.

          truck 1 at {cafe}
          truck 2 at {cafe}

        Worst time:    5 min
        To junction:   {station}
        Missing truck: truck 1 at {cafe}
        Answered by:   truck 2 at {cafe}

        Closed for this run:
          {fork}

        """,
    }
  })
}

// Controls, spaces and marks, accents and letters, and the last private-use characters.
const code_ranges = [
  (1, 0xff),
  (0x600, 0x6ff),
  (0x2000, 0x206f),
  (0xfe00, 0xffff),
  (0x10fe00, 0x10ffff),
]

test "a drawn name is refused, or else printed exactly and known to --close" (seed: u64)
    with scenarios {
  var rng = random.new(seed)
  for (low, high) in code_ranges {
    char = Char.of(u32(rng.between(low, high))) else panic("no range has a surrogate")
    if char is '\n' | '\r' | '"' { continue }  // These are CSV's own.
    name = "x{char}y"
    folder = Folder {
      junctions: "junction\n\"{name}\"\nA\n",
      roads: "from,to,minutes\nA,\"{name}\",1\n",
      parking: "junction\nA\n\"{name}\"\n",
    }

    with_town(folder, () => {
      said = run_command(shlex.join(["town", "--close", name]))
      if said.exit_code == 0 {
        expect said.stdout.contains("To junction:   {name}\n")
        expect said.stdout.ends_with("Closed for this run:\n  {name}\n")
      } else {
        code = "U+{Int(char).hex(4).upper_ascii()}"
        expect said == refusal("junctions.csv, line 2: {unprintable(code)}")
      }
    })
  }
}

test "five trucks that aren't fixed get the search by zone's placement" with scenarios {
  with_town(long_ring, () => {
    expect run_command("town") == CommandResult {
      stdout: """
        Best placement for 6 trucks (1 fixed). No other has a lower worst time.

          truck 1 at Shed
          truck 2 at Ford
          truck 3 at Hill (fixed)
          truck 4 at Farm
          truck 5 at Quay
          truck 6 at Gate

        Worst time:    6.5 min
        To junction:   Park
        Missing truck: truck 4 at Farm
        Answered by:   truck 3 at Hill

        """,
    }
  })
}

test "six trucks that aren't fixed get the search by spot's placement" with scenarios {
  with_town(long_ring, () => {
    expect run_command("town --trucks 7") == CommandResult {
      stdout: """
        Best placement for 7 trucks (1 fixed). No other has a lower worst time.

          truck 1 at Shed
          truck 2 at Ford
          truck 3 at Hill (fixed)
          truck 4 at Park
          truck 5 at Farm
          truck 6 at Quay
          truck 7 at Gate

        Worst time:    6 min
        To junction:   Mill
        Missing truck: truck 7 at Gate
        Answered by:   truck 6 at Quay

        """,
    }
  })
}

test "a search that's cut short leaves a closed spot empty, and lists it" with scenarios {
  with_town(lane, () => {
    expect run_command("town --time-limit 0s --close Mill") == CommandResult {
      exit_code: 3,
      stdout: """
        SEARCH CUT SHORT. A placement of 2 trucks may exist that beats this one.
        To search for longer, raise --time-limit.

          truck 1 at West
          truck 2 at West

        Worst time:    6 min
        To junction:   East
        Missing truck: truck 1 at West
        Answered by:   truck 2 at West

        Closed for this run:
          Mill

        """,
    }
  })
}

test "NO PLACEMENT is given in full with no time to search" with scenarios {
  with_town(lane, () => {
    expect run_command("town --trucks 1 --time-limit 0s") == CommandResult {
      exit_code: 1,
      stdout: """
        NO PLACEMENT of 1 truck lets two trucks reach every junction.

        It takes at least 2 trucks, as one may be busy.

        """,
    }
  })
}

test "areas are listed in the order of junctions.csv, and not of parking.csv" with scenarios {
  folder = Folder {
    junctions: "junction\nTown\nIsle\nHill\nQuarry\nPit\n",
    roads: "from,to,minutes\nHill,Quarry,2\nQuarry,Pit,1\nPit,Hill,2\nHill,Town,5\nIsle,Town,9\n",
    parking: "junction\nPit\nTown\nIsle\n",
    fleet: "trucks\n3\n",
  }

  with_town(folder, () => {
    expect run_command("town") == CommandResult {
      exit_code: 1,
      stdout: """
        NO PLACEMENT of 3 trucks lets two trucks reach every junction.

        It takes at least 4 trucks. No road leads into these areas, so each needs two of its own:
          Isle
          Hill, and 2 other junctions that can reach it

        """,
    }
  })
}

test "a spreadsheet's export is planned, with its twin roads and its repeated spot" with scenarios {
  elm = `"Elm, 5th"`
  folder = Folder {
    junctions: "\u{feff}Junction\r\nFarm\r\n{elm}\r\n,,\r\nQuay\r\nDock\r\n",
    roads: "\u{feff}Minutes,To,From\r\n9,Farm,{elm}\r\n2.125,Farm,{elm}\r\n1.000,{elm},Farm\r\n"
      + "7,Quay,{elm}\r\n0,Dock,Quay\r\n2.125,Farm,Dock\r\n",
    parking: "junction\r\nQuay\r\n{elm}\r\n Quay \r\n",
    fleet: "trucks\r\n6\r\n",
  }

  with_town(folder, () => {
    expect run_command("town") == CommandResult {
      stdout: """
        Best placement for 6 trucks. No other has a lower worst time.

          truck 1 at Quay
          truck 2 at Quay
          truck 3 at Elm, 5th
          truck 4 at Elm, 5th
          2 trucks more at any parking spot, since a third truck at a spot never helps

        Worst time:    2.125 min
        To junction:   Farm
        Missing truck: truck 1 at Quay
        Answered by:   truck 2 at Quay

        """,
    }
  })
}

test "of closed spots with fixed trucks, the first in parking.csv is refused" with scenarios {
  folder = Folder {
    ..lane,
    parking: "junction,capacity,fixed\nEast,,1\nMill,,\nWest,,1\n",
    fleet: "trucks\n3\n",
  }

  with_town(folder, () => {
    expect run_command("town --close West --close East") == refusal(
      `--close: "East" has a fixed truck. To close it, clear its "fixed" cell in parking.csv`
    )
  })
}

test "a mistake in the files is pointed out before a name to close" with scenarios {
  folder = Folder {
    ..lane,
    roads: "from,to,minutes\nWest,Mill,2\nMill,West,3\nMill,East,4.0005\nEast,Mill,5\n",
  }

  with_town(folder, () => {
    expect run_command("town --close Nowhere")
      == refusal("roads.csv, line 4: {bad_minutes("4.0005")}")
  })
}
