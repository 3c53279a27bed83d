// Searches that run out of time.
import server/scenarios { CommandResult, run_command }
import ../main { with_town }
import ../testing/folders { Folder, lane, ring }

test "a search that runs out of time says so, and still covers the town" with scenarios {
  with_town(Folder { ..ring, parking: "junction\nMill\nDepot\n" }, () => {
    expect run_command("town --time-limit 0s") == CommandResult {
      exit_code: 3,
      stdout: """
        SEARCH CUT SHORT. A placement of 2 trucks may exist that beats this one.
        To search for longer, raise --time-limit.

          truck 1 at Depot
          truck 2 at Depot

        Worst time:    8.5 min
        To junction:   Farm
        Missing truck: truck 1 at Depot
        Answered by:   truck 2 at Depot

        """,
    }

    expect run_command("town").stdout.contains("Worst time:    7 min")
  })
}

test "a search that's cut short leaves a closed spot empty, and lists it" with scenarios {
  with_town(lane, () => {
    expect run_command("town --time-limit 0s --close Mill") == CommandResult {
      exit_code: 3,
      stdout: """
        SEARCH CUT SHORT. A placement of 2 trucks may exist that beats this one.
        To search for longer, raise --time-limit.

          truck 1 at West
          truck 2 at West

        Worst time:    6 min
        To junction:   East
        Missing truck: truck 1 at West
        Answered by:   truck 2 at West

        Closed for this run:
          Mill

        """,
    }
  })
}

test "running out of time doesn't hide that there's no placement" with scenarios {
  with_town(ring, () => {
    expect run_command("town --trucks 1 --time-limit 0s").exit_code == 1
  })
}

test "NO PLACEMENT is given in full with no time to search" with scenarios {
  with_town(lane, () => {
    expect run_command("town --trucks 1 --time-limit 0s") == CommandResult {
      exit_code: 1,
      stdout: """
        NO PLACEMENT of 1 truck lets two trucks reach every junction.

        It takes at least 2 trucks, as one may be busy.

        """,
    }
  })
}
