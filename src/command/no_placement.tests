// Towns and fleets that have no placement.
import server/scenarios { CommandResult, run_command, write_file }
import ../main { with_town }
import ../testing/folders { Folder, ring }

test "one truck is never enough" with scenarios {
  with_town(ring, () => {
    expect run_command("town --trucks 1") == CommandResult {
      exit_code: 1,
      stdout: """
        NO PLACEMENT of 1 truck lets two trucks reach every junction.

        It takes at least 2 trucks, as one may be busy.

        """,
    }
  })
}

test "junctions that are cut off are named, until there are spots and trucks for them"
    with scenarios {
  folder = Folder { ..ring, junctions: "junction\nDepot\nMill\nQuay\nFarm\nIsle\nCove\n" }
  with_town(folder, () => {
    expect run_command("town") == CommandResult {
      exit_code: 1,
      stdout: """
        NO PLACEMENT of 2 trucks lets two trucks reach every junction.

        More trucks won't help. No parking spot has a route to:
          Isle
          Cove

        """,
    }

    write_file("town/parking.csv", "junction\nDepot\nIsle\nCove\n")
    expect run_command("town --trucks 5") == CommandResult {
      exit_code: 1,
      stdout: """
        NO PLACEMENT of 5 trucks lets two trucks reach every junction.

        It takes at least 6 trucks. No road leads into these areas, so each needs two of its own:
          Depot, and 3 other junctions that can reach it
          Isle
          Cove

        """,
    }

    expect run_command("town --trucks 6").exit_code == 0
  })
}

test "junctions that no truck or only one can wait for are listed apart" with scenarios {
  folder = Folder {
    junctions: "junction\nFarm\nIsle\nHill\nTown\n",
    roads: "from,to,minutes\nHill,Farm,4\nHill,Town,5\n",
    parking: "junction,capacity\nIsle,0\nHill,1\nTown,1\n",
    fleet: "trucks\n4\n",
  }

  with_town(folder, () => {
    expect run_command("town") == CommandResult {
      exit_code: 1,
      stdout: """
        NO PLACEMENT of 4 trucks lets two trucks reach every junction.

        More trucks won't help. No parking spot has a route to:
          Isle

        More trucks won't help. Only one truck can wait with a route to:
          Farm
          Hill

        """,
    }
  })
}

test "areas are listed in the order of junctions.csv, and not of parking.csv" with scenarios {
  folder = Folder {
    junctions: "junction\nTown\nIsle\nHill\nQuarry\nPit\n",
    roads: "from,to,minutes\nHill,Quarry,2\nQuarry,Pit,1\nPit,Hill,2\nHill,Town,5\nIsle,Town,9\n",
    parking: "junction\nPit\nTown\nIsle\n",
    fleet: "trucks\n3\n",
  }

  with_town(folder, () => {
    expect run_command("town") == CommandResult {
      exit_code: 1,
      stdout: """
        NO PLACEMENT of 3 trucks lets two trucks reach every junction.

        It takes at least 4 trucks. No road leads into these areas, so each needs two of its own:
          Isle
          Hill, and 2 other junctions that can reach it

        """,
    }
  })
}

test "the smallest fleet leaves the fixed trucks where they are" with scenarios {
  folder = Folder {
    junctions: "junction\nTown\nHill\nQuarry\n",
    roads: "from,to,minutes\nHill,Quarry,2\nQuarry,Hill,2\nHill,Town,5\n",
    parking: "junction,capacity,fixed\nTown,,1\nHill,1,1\nQuarry,1,\n",
  }

  with_town(folder, () => {
    expect run_command("town") == CommandResult {
      exit_code: 1,
      stdout: """
        NO PLACEMENT of 2 trucks (2 fixed) lets two trucks reach every junction.

        It takes at least 3 trucks (2 fixed). No road leads into these areas, so each needs two of its own:
          Hill, and 1 other junction that can reach it

        """,
    }
  })
}
