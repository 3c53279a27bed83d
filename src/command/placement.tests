// The report of a placement, and which placement is given.
import server/scenarios { CommandResult, run_command }
import ../main { with_town }
import ../testing/folders { Folder, long_ring, ring }

test "the report has the placement, the worst time and what causes it" with scenarios {
  with_town(ring, () => {
    expect run_command("town") == CommandResult {
      stdout: """
        Best placement for 2 trucks. No other has a lower worst time.

          truck 1 at Depot
          truck 2 at Depot

        Worst time:    8.5 min
        To junction:   Farm
        Missing truck: truck 1 at Depot
        Answered by:   truck 2 at Depot

        """,
    }
  })
}

test "--trucks stands in for the fleet's file" with scenarios {
  with_town(Folder { ..ring, fleet: "not read" }, () => {
    said = run_command("town --trucks 7").stdout
    expect said.starts_with("Best placement for 7 trucks.")
    expect said.contains("  truck 4 at Quay\n  3 trucks more at any parking spot")
  })
}

test "five trucks that aren't fixed get the search by zone's placement" with scenarios {
  with_town(long_ring, () => {
    expect run_command("town") == CommandResult {
      stdout: """
        Best placement for 6 trucks (1 fixed). No other has a lower worst time.

          truck 1 at Shed
          truck 2 at Ford
          truck 3 at Hill (fixed)
          truck 4 at Farm
          truck 5 at Quay
          truck 6 at Gate

        Worst time:    6.5 min
        To junction:   Park
        Missing truck: truck 4 at Farm
        Answered by:   truck 3 at Hill

        """,
    }
  })
}

test "six trucks that aren't fixed get the search by spot's placement" with scenarios {
  with_town(long_ring, () => {
    expect run_command("town --trucks 7") == CommandResult {
      stdout: """
        Best placement for 7 trucks (1 fixed). No other has a lower worst time.

          truck 1 at Shed
          truck 2 at Ford
          truck 3 at Hill (fixed)
          truck 4 at Park
          truck 5 at Farm
          truck 6 at Quay
          truck 7 at Gate

        Worst time:    6 min
        To junction:   Mill
        Missing truck: truck 7 at Gate
        Answered by:   truck 6 at Quay

        """,
    }
  })
}
