// Spots with a `capacity`, and trucks that are `fixed`.
import server/scenarios { CommandResult, run_command, write_file }
import ../main { refusal, too_many_fixed, with_town }
import ../testing/folders { Folder, street }
import ../testing/words { repeated_spot }

test "two lay-bys stand in for a pair" with scenarios {
  folder = Folder {
    junctions: street.junctions + "Shed\n",
    roads: street.roads + "Shed,Center,0.5\nCenter,Shed,0.5\n",
    parking: "junction,capacity\nWest,\nShed,1\nPark,0\nCenter,1\nEast,2\n",
  }

  with_town(folder, () => {
    expect run_command("town") == CommandResult {
      stdout: """
        Best placement for 2 trucks. No other has a lower worst time.

          truck 1 at Shed
          truck 2 at Center

        Worst time:    8.5 min
        To junction:   West
        Missing truck: truck 2 at Center
        Answered by:   truck 1 at Shed

        """,
    }
  })
}

test "other trucks may join a fixed one" with scenarios {
  folder = Folder {
    ..street,
    parking: "Junction,Fixed,note,Capacity\nEast,1,contract,\nCenter,,,1\nMill,0,,1\nWest,,,1\n",
    fleet: "trucks\n4\n",
  }

  with_town(folder, () => {
    expect run_command("town") == CommandResult {
      stdout: """
        Best placement for 4 trucks (1 fixed). No other has a lower worst time.

          truck 1 at East (fixed)
          truck 2 at East
          truck 3 at Mill
          truck 4 at West

        Worst time:    7 min
        To junction:   Park
        Missing truck: truck 3 at Mill
        Answered by:   truck 1 at East

        """,
    }
  })
}

test "my own placement is scored, whatever the time limit" with scenarios {
  folder = Folder {
    ..street,
    parking: "junction,fixed\nEast,1\nCenter,\nWest,2\n",
    fleet: "trucks\n5\n",
  }

  with_town(folder, () => {
    expect run_command("town --trucks 3 --time-limit 0s") == CommandResult {
      stdout: """
        Your own placement of 3 trucks. No other was tried.

          truck 1 at East (fixed)
          truck 2 at West (fixed)
          truck 3 at West (fixed)

        Worst time:    13.5 min
        To junction:   East
        Missing truck: truck 1 at East
        Answered by:   truck 2 at West

        """,
    }
  })
}

test "leftover trucks are split into those that fit and those that don't" with scenarios {
  folder = Folder {
    ..street,
    parking: "junction,capacity,fixed\nPark,4,3\nMill,3,1\nEast,1,\nWest,0,\n",
    fleet: "trucks\n9\n",
  }

  with_town(folder, () => {
    expect run_command("town") == CommandResult {
      stdout: """
        Best placement for 9 trucks (4 fixed). No other has a lower worst time.

          truck 1 at Park (fixed)
          truck 2 at Park (fixed)
          truck 3 at Park (fixed)
          truck 4 at Mill (fixed)
          truck 5 at Mill
          truck 6 at East
          2 trucks more at any parking spot with room, since a third truck at a spot never helps
          1 truck more with no room at any parking spot

        Worst time:    6.5 min
        To junction:   East
        Missing truck: truck 6 at East
        Answered by:   truck 1 at Park

        """,
    }
  })
}

test "a repeated spot with limits, and more fixed trucks than the fleet, are refused"
    with scenarios {
  folder = Folder {
    ..street,
    parking: "junction,capacity,fixed\nMill,1,\nPark,2,2\nMill,1,\n",
    fleet: "trucks\n4\n",
  }

  with_town(folder, () => {
    expect run_command("town") == refusal("parking.csv, line 4: {repeated_spot("Mill")}")

    write_file("town/parking.csv", "junction,fixed\nMill,2\nPark,1\n")
    expect run_command("town --trucks 2") == too_many_fixed(3, 2)
  })
}
