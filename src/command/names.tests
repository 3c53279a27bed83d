// Every name in a report is exactly as in the files.
import random
import shlex
import server/scenarios { CommandResult, run_command }
import ../main { refusal, with_town }
import ../testing/folders { Folder, ring }
import ../testing/words { unprintable }

test "a name can't forge a line of the report" with scenarios {
  folder = Folder { ..ring, junctions: "junction\nDepot\nMill\nQuay\nFarm\n\"x\u{b}Best\u{1b}\"\n" }
  with_town(folder, () => {
    expect run_command("town") == refusal("junctions.csv, line 6: {unprintable("U+000B")}")
  })
}

test "a name that a report would garble is refused" with scenarios {
  (name, code) = each(("Mill\u{200e}", "U+200E"), ("Mill\tLane", "U+0009"))
  folder = Folder {
    junctions: "junction\nA\n{name}\n",
    roads: "from,to,minutes\nA,{name},2\n{name},A,1\n",
    parking: "junction\nA\n" + each("", name),
  }

  with_town(folder, () => {
    expect run_command("town") == refusal("junctions.csv, line 3: {unprintable(code)}")
  })
}

test "names in any script are printed as they are, and can be closed" with scenarios {
  (cafe, fork, station) = ("Café\u{a0}Nord", "سه\u{200c}راه", "駅前")
  folder = Folder {
    junctions: "junction,note\n\t{cafe}\t,by the\tbridge\u{200e}\n{fork},\n{station},\n",
    roads: "from,to,minutes\n{cafe},{fork},2\n{fork},{cafe},1\n{fork},{station},3\n{station},{fork},4.5\n",
    parking: "junction\n{cafe}\n{fork}\n{station}\n",
  }

  with_town(folder, () => {
    expect run_command("town --close {fork}") == CommandResult {
      stdout: """
        Best placement for 2 trucks. No other has a lower worst time.

          truck 1 at {cafe}
          truck 2 at {cafe}

        Worst time:    5 min
        To junction:   {station}
        Missing truck: truck 1 at {cafe}
        Answered by:   truck 2 at {cafe}

        Closed for this run:
          {fork}

        """,
    }
  })
}

// Controls, spaces and marks, accents and letters, and the last private-use characters.
const code_ranges = [
  (1, 0xff),
  (0x600, 0x6ff),
  (0x2000, 0x206f),
  (0xfe00, 0xffff),
  (0x10fe00, 0x10ffff),
]

test "a drawn name is refused, or else printed exactly and known to --close" (seed: u64)
    with scenarios {
  var rng = random.new(seed)
  for (low, high) in code_ranges {
    char = Char.of(u32(rng.between(low, high))) else panic("no range has a surrogate")
    if char is '\n' | '\r' | '"' { continue }  // These are CSV's own.
    name = "x{char}y"
    folder = Folder {
      junctions: "junction\n\"{name}\"\nA\n",
      roads: "from,to,minutes\nA,\"{name}\",1\n",
      parking: "junction\nA\n\"{name}\"\n",
    }

    with_town(folder, () => {
      said = run_command(shlex.join(["town", "--close", name]))
      if said.exit_code == 0 {
        expect said.stdout.contains("To junction:   {name}\n")
        expect said.stdout.ends_with("Closed for this run:\n  {name}\n")
      } else {
        code = "U+{Int(char).hex(4).upper_ascii()}"
        expect said == refusal("junctions.csv, line 2: {unprintable(code)}")
      }
    })
  }
}
