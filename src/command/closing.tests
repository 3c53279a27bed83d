// Spots that are closed with --close.
import random
import shlex
import server/scenarios { CommandResult, run_command }
import ../main { refusal, too_many_fixed, with_town }
import ../testing/drawn { each_drawn_town, spelled_folder }
import ../testing/folders { Folder, lane, street }
import ../testing/model { fixed_of }
import ../testing/model_report { check_closed_report }
import ../testing/words { bad_minutes }

fn not_a_spot(name: Str) -> CommandResult {
  refusal("--close: \"{name}\" isn't a spot in parking.csv")
}

test "trucks drive through a closed spot, but don't wait there" with scenarios {
  with_town(Folder { ..street, parking: "junction\nWest\nCenter\nPark\nEast\n" }, () => {
    expect run_command("town --close Center") == CommandResult {
      stdout: """
        Best placement for 2 trucks. No other has a lower worst time.

          truck 1 at Park
          truck 2 at Park

        Worst time:    9.5 min
        To junction:   West
        Missing truck: truck 1 at Park
        Answered by:   truck 2 at Park

        Closed for this run:
          Center

        """,
    }
  })
}

test "closed spots are listed once each, in the order of parking.csv" with scenarios {
  mill_lane = `"Mill Lane, north"`
  folder = Folder {
    junctions: street.junctions.replace("Mill", mill_lane),
    roads: street.roads.replace("Mill", mill_lane),
    parking: street.parking.replace("Mill", mill_lane),
  }

  with_town(folder, () => {
    said =
      run_command("town --close Park --close 'Mill Lane, north' --close ' Center ' --close Park")
    expect said == CommandResult {
      stdout: """
        Best placement for 2 trucks. No other has a lower worst time.

          truck 1 at West
          truck 2 at West

        Worst time:    13.5 min
        To junction:   East
        Missing truck: truck 1 at West
        Answered by:   truck 2 at West

        Closed for this run:
          Mill Lane, north
          Center
          Park

        """,
    }
  })
}

test "a spot with no room may be closed, and is only listed if it's named" with scenarios {
  folder = Folder {
    ..street,
    parking: "junction,capacity\nEast,0\nCenter,1\nMill,1\nWest,\nPark,0\n",
  }

  with_town(folder, () => {
    expect run_command("town --close Park") == CommandResult {
      stdout: """
        Best placement for 2 trucks. No other has a lower worst time.

          truck 1 at Center
          truck 2 at Mill

        Worst time:    11.5 min
        To junction:   East
        Missing truck: truck 1 at Center
        Answered by:   truck 2 at Mill

        Closed for this run:
          Park

        """,
    }
  })
}

test "with a spot closed, leftover trucks need a spot with room" with scenarios {
  with_town(Folder { ..street, parking: "junction\nWest\nCenter\n", fleet: "trucks\n5\n" }, () => {
    expect run_command("town --close Center") == CommandResult {
      stdout: """
        Best placement for 5 trucks. No other has a lower worst time.

          truck 1 at West
          truck 2 at West
          3 trucks more at any parking spot with room, since a third truck at a spot never helps

        Worst time:    13.5 min
        To junction:   East
        Missing truck: truck 1 at West
        Answered by:   truck 2 at West

        Closed for this run:
          Center

        """,
    }
  })
}

test "a closed spot has no room for leftover trucks" with scenarios {
  folder = Folder {
    ..street,
    parking: "junction,capacity,fixed\nEast,1,1\nCenter,,\nMill,2,\n",
    fleet: "trucks\n4\n",
  }

  with_town(folder, () => {
    expect run_command("town --close Center") == CommandResult {
      stdout: """
        Best placement for 4 trucks (1 fixed). No other has a lower worst time.

          truck 1 at East (fixed)
          truck 2 at Mill
          truck 3 at Mill
          1 truck more with no room at any parking spot

        Worst time:    11.5 min
        To junction:   East
        Missing truck: truck 1 at East
        Answered by:   truck 2 at Mill

        Closed for this run:
          Center

        """,
    }
  })
}

test "NO PLACEMENT counts only the spots that are still open" with scenarios {
  folder = Folder {
    junctions: "junction\nFarm\nIsle\nHill\nQuarry\nTown\n",
    roads: "from,to,minutes\nHill,Farm,4\nHill,Town,5\nHill,Quarry,2\nQuarry,Hill,2\n",
    parking: "junction,capacity\nQuarry,\nIsle,\nHill,1\nTown,\n",
    fleet: "trucks\n4\n",
  }

  with_town(folder, () => {
    expect run_command("town --close Isle --close Quarry") == CommandResult {
      exit_code: 1,
      stdout: """
        NO PLACEMENT of 4 trucks lets two trucks reach every junction.

        More trucks won't help. No parking spot has a route to:
          Isle

        More trucks won't help. Only one truck can wait with a route to:
          Farm
          Hill
          Quarry

        Closed for this run:
          Quarry
          Isle

        """,
    }
  })
}

test "a spot whose name starts with a dash can be closed" with scenarios {
  folder = Folder {
    junctions: street.junctions + "-x\n",
    roads: street.roads + "Park,-x,1\n",
    parking: "junction\n-x\nWest\n",
  }

  with_town(folder, () => {
    expect run_command("town --close -x").stdout.ends_with("\n\nClosed for this run:\n  -x\n")
  })
}

test "the first name to close that isn't a spot is refused, even if it's a junction"
    with scenarios {
  with_town(Folder { ..street, parking: "junction\nWest\nCenter\nPark\n" }, () => {
    expect run_command("town --close Park --close Mill --close East") == not_a_spot("Mill")
    for name in ["center", "Cent", "West,Park", "Park\u{a0}", "", " ", "--help"] {
      expect run_command("town --close '{name}'") == not_a_spot(name)
    }

    expect run_command("town --trucks 1 --close Mill") == not_a_spot("Mill")
    expect run_command("town --close") is CommandResult { exit_code: 2, stdout: "", .. }
  })
}

test "a spot with a fixed truck can't be closed, though others beside it can" with scenarios {
  with_town(Folder { ..street, parking: "junction,fixed\nEast,1\nCenter,0\nWest,1\n" }, () => {
    expect run_command("town --close West --close Center --close East") == refusal(
      `--close: "East" has a fixed truck. To close it, clear its "fixed" cell in parking.csv`
    )

    expect run_command("town --close East --close Mill") == not_a_spot("Mill")
    expect run_command("town --close East --trucks 1") == too_many_fixed(2, 1)
    expect run_command("town --close Center")
      == CommandResult { stdout: run_command("town").stdout + "\nClosed for this run:\n  Center\n" }
  })
}

test "of closed spots with fixed trucks, the first in parking.csv is refused" with scenarios {
  folder = Folder {
    ..lane,
    parking: "junction,capacity,fixed\nEast,,1\nMill,,\nWest,,1\n",
    fleet: "trucks\n3\n",
  }

  with_town(folder, () => {
    expect run_command("town --close West --close East") == refusal(
      `--close: "East" has a fixed truck. To close it, clear its "fixed" cell in parking.csv`
    )
  })
}

test "a mistake in the files is pointed out before a name to close" with scenarios {
  folder = Folder {
    ..lane,
    roads: "from,to,minutes\nWest,Mill,2\nMill,West,3\nMill,East,4.0005\nEast,Mill,5\n",
  }

  with_town(folder, () => {
    expect run_command("town --close Nowhere")
      == refusal("roads.csv, line 4: {bad_minutes("4.0005")}")
  })
}

test "drawn files with spots closed get the model's report and exit code" (seed: u64)
    with scenarios {
  var rng = random.new(seed)
  town = each_drawn_town(edit rng, 6)
  free = town.spots.filter(spot => not fixed_of(town).has(spot))
  if free.is_empty() { return }

  fleet = fixed_of(town).size + rng.below(6)
  closed = List.filled_by(rng.between(1, 3), _ => free[rng.below(free.size)])
  var words: List<Text> = ["town"]
  for spot in closed {
    words.push("--close")
    words.push(" ".repeat(rng.below(2)) + town.names[spot] + " ".repeat(rng.below(2)))
  }

  with_town(spelled_folder(edit rng, town, fleet), () => {
    for time_limit in ["1m", "0s"] {
      said = run_command("{shlex.join(words)} --time-limit {time_limit}")
      expect said.exit_code == check_closed_report(town, fleet, closed, said.stdout)
      expect said.stderr == "" and (said.exit_code != 3 or time_limit == "0s")
    }
  })
}
