// How the files are read: their quotes, encoding and headers.
import random
import server/scenarios { CommandResult, read_file_bytes, run_command, write_file }
import ../input
import ../main { refusal, with_town }
import ../testing/drawn { draw_town, sheets_of }
import ../testing/folders { Folder, ring, shortcut, two_spots }
import ../testing/words { bad_header, not_utf8, open_quote }

test "bad input gets a message and no report" with scenarios {
  with_town(ring, () => {
    expect run_command("city") == CommandResult {
      exit_code: 2,
      stderr: "standby: city/junctions.csv: no such file or folder\n",
    }

    expect run_command("town --trucks -1").exit_code == 2
    write_file("town/parking.csv", "junction\nDepot\nKey\n")
    expect run_command("town") == CommandResult {
      exit_code: 2,
      stderr: "standby: parking.csv, line 3: \"Key\" isn't in junctions.csv\n",
    }
  })
}

test "a spreadsheet's export is planned, with its twin roads and its repeated spot" with scenarios {
  elm = `"Elm, 5th"`
  folder = Folder {
    junctions: "\u{feff}Junction\r\nFarm\r\n{elm}\r\n,,\r\nQuay\r\nDock\r\n",
    roads: "\u{feff}Minutes,To,From\r\n9,Farm,{elm}\r\n2.125,Farm,{elm}\r\n1.000,{elm},Farm\r\n"
      + "7,Quay,{elm}\r\n0,Dock,Quay\r\n2.125,Farm,Dock\r\n",
    parking: "junction\r\nQuay\r\n{elm}\r\n Quay \r\n",
    fleet: "trucks\r\n6\r\n",
  }

  with_town(folder, () => {
    expect run_command("town") == CommandResult {
      stdout: """
        Best placement for 6 trucks. No other has a lower worst time.

          truck 1 at Quay
          truck 2 at Quay
          truck 3 at Elm, 5th
          truck 4 at Elm, 5th
          2 trucks more at any parking spot, since a third truck at a spot never helps

        Worst time:    2.125 min
        To junction:   Farm
        Missing truck: truck 1 at Quay
        Answered by:   truck 2 at Quay

        """,
    }
  })
}

test "a quote that isn't closed on its line is refused, so that it hides no rows" with scenarios {
  (name, line, text) = each(
    ("junctions.csv", 4, "junction,note\nA,town\nB,town\nC,\"North\nIsle,bridge 90\"\n"),
    ("junctions.csv", 3, "junction,note\nA,town\nB,\"North\nC,bridge 90\" high\n"),
    ("junctions.csv", 4, "junction,note\nA,town\nB,town\n,\"\n\"\nC,town\n"),
    ("roads.csv", 3, "from,to,minutes,note\nA,B,1,\nA,C,9,\"Old road\nB,C,1,bridge 90\"\n"),
    ("parking.csv", 3, "junction,note\r\n\r\nA,\"Behind the garage\r\nKey at the desk\"\r\n"),
    ("fleet.csv", 1, "trucks,\"checked\nby\"\n2,office\n"),
  )

  with_town(shortcut, () => {
    write_file("town/{name}", text)
    expect run_command("town") == refusal("{name}, line {line}: {open_quote}")
  })
}

test "quoted cells on one line keep their commas and quotes, and hide no rows" with scenarios {
  folder = Folder {
    ..shortcut,
    roads: "from,to,minutes,note\nA,B,1,\nA,C,9,\"\"\"Old\"\" road, slow\"\nB,C,1,\"bridge 90\"\"\"\n",
    fleet: "trucks,\"checked\nby\"\n5,office\n",  // This isn't read.
  }

  with_town(folder, () => {
    expect run_command("town --trucks 2") == CommandResult {
      stdout: """
        Best placement for 2 trucks. No other has a lower worst time.

          truck 1 at A
          truck 2 at A

        Worst time:    2 min
        To junction:   C
        Missing truck: truck 1 at A
        Answered by:   truck 2 at A

        """,
    }
  })
}

test "a junction after a quoted note isn't left out" with scenarios {
  folder = Folder {
    ..shortcut,
    junctions: "junction,note\nA,town\nB,town\nC,\"North, by the river\"\nIsle,\"bridge 90\"\"\"\n",
  }

  with_town(folder, () => {
    expect run_command("town") == CommandResult {
      exit_code: 1,
      stdout: """
        NO PLACEMENT of 2 trucks lets two trucks reach every junction.

        More trucks won't help. No parking spot has a route to:
          Isle

        """,
    }
  })
}

test "a file that isn't UTF-8 is refused with its line" with scenarios {
  with_town(ring, () => {
    write_file("town/junctions.csv", concat(["junction\nDepot\nMill\nQuay\nCaf", [0xe9], "\n"]))
    expect run_command("town") == refusal("junctions.csv, line 5: {not_utf8}")
  })
}

// Latin-1's é, UTF-16's mark, a stray second byte, a character cut short, and a surrogate.
const bad_bytes: List<List<u8>> = [[0xe9], [0xff, 0xfe], [0x80], [0xe2, 0x82], [0xed, 0xa0, 0x80]]

test "the first bad byte is pointed out, on any line of any file" (seed: u64) with scenarios {
  var rng = random.new(seed)
  with_town(ring, () => {
    sheets = sheets_of(edit rng, draw_town(edit rng, 6), 2)
    for file in input.File.all {
      name = file.file_name()
      sound = read_file_bytes("town/{name}") else panic("the town has every file")
      text = sheets[Int(file)].spell(edit rng).text
      var lines = text.split('\n').map(line => copy line.trim_suffix("\r").bytes)
      first = rng.below(lines.size)
      bad = bad_bytes[rng.below(bad_bytes.size)]
      lines[first] = if rng.chance(0.5) { bad + lines[first] } else { lines[first] + bad }
      if rng.chance(0.5) { lines[rng.between(first, lines.size - 1)].push(0xff) }

      ending = ["\n", "\r\n", "\r"][rng.below(3)]
      write_file("town/{name}", lines.join(ending.bytes))
      expect run_command("town") == refusal("{name}, line {first + 1}: {not_utf8}")
      write_file("town/{name}", sound)
    }
  })
}

test "a misspelled or missing header doesn't drop a spot's limits" with scenarios {
  (parking, line, problem) = each(
    ("junction,capacty\nA,0\nB,2\n", 1, bad_header("capacty")),
    ("\n\njunction,capacity,fixd\nA,1,\nB,2,\n", 3, bad_header("fixd")),
    ("junction,capacity\u{a0}\nA,0\nB,2\n", 1, bad_header("capacity\u{a0}", "U+00A0")),
    ("junction,\nB,\n\nA,0\n", 4, copy `"0" is in column 2, which has no header`),
  )

  with_town(Folder { ..two_spots, parking }, () => {
    expect run_command("town") == refusal("parking.csv, line {line}: {problem}")
  })
}

test "notes and empty columns are harmless, as are the other files' spare ones" with scenarios {
  folder = Folder {
    junctions: "junction,district\nA,north\nB,south\n",
    roads: "from,to,minutes,\nA,B,1,bridge\nB,A,2,tunnel",
    parking: "Notes,junction,, Capacity ,note: address,\nmarket,A,,0,1 High St,\n,B, ,2,2 Low St,",
    fleet: "trucks,shift\n2,night\n",
  }

  with_town(folder, () => {
    expect run_command("town") == CommandResult {
      stdout: """
        Best placement for 2 trucks. No other has a lower worst time.

          truck 1 at B
          truck 2 at B

        Worst time:    2 min
        To junction:   A
        Missing truck: truck 1 at B
        Answered by:   truck 2 at B

        """,
    }
  })
}
