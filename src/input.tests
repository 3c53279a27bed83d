import printf
import random { Rng }
import ./testing/drawn { Sheet, draw_town, each_drawn_town, sheets_of }
import ./testing/towns { random_town }
import ./testing/words { bad_header, bad_minutes, open_quote, repeated_spot, unprintable }

const two_junctions = "junction\nA\nB\n"

// Returns what's wrong with a town of A and B, after one of its files is replaced.
fn complaint(file: File, text: Str) -> Text {
  {
    match file {
      :junctions => _ = parse_town(text, "from,to,minutes\n", "junction\n")
      :roads => _ = parse_town(two_junctions, text, "junction\n")
      :parking => _ = parse_town(two_junctions, "from,to,minutes\n", text)
      :fleet => _ = parse_fleet(text)
    }
  } catch mistake {
    return mistake.explain()
  }

  "nothing"
}

test "a spreadsheet's export is read" {
  town = parse_town(
    "\u{feff}Junction,note\r\n\"Elm, 5th\",busy\r\n,\r\n Café ,\r\n",
    "Minutes, To, From\n2.5, Café,\"Elm, 5th\"\n\n0,Café,Café\n1000000,\"Elm, 5th\",Café",
    "junction\nCafé\n\"Elm, 5th\"\nCafé\n",
  )

  expect town.names == ["Elm, 5th", "Café"]
  expect town.roads == [
    Road { from: 0, to: 1, time: 2500 },
    Road { from: 1, to: 1, time: 0 },
    Road { from: 1, to: 0, time: 1_000_000_000 },
  ]
  expect town.spots == [1, 0]
  expect parse_fleet("trucks\n4\n") == 4
}

test "a mistake is reported with its file and line" {
  expect complaint(:junctions, "junction\nA\n\nA\n") == `junctions.csv, line 4: "A" is listed twice`
  expect complaint(:junctions, "junction\n") == "junctions.csv: it lists no junctions"
  expect complaint(:junctions, "junction,note\n,mill\n")
    == `junctions.csv, line 2: the "junction" cell is empty`
  expect complaint(:roads, "from,to,minutes\nA,b,1")
    == `roads.csv, line 2: "b" isn't in junctions.csv`
  expect complaint(:roads, "from,to,minutes\nC,B,1")
    == `roads.csv, line 2: "C" isn't in junctions.csv`
  expect complaint(:roads, "from,to,minutes\nA,B,1,5").starts_with("roads.csv, line 2: ")
  expect complaint(:parking, "junction\nC") == `parking.csv, line 2: "C" isn't in junctions.csv`
  expect complaint(:fleet, "trucks\n-1") == `fleet.csv, line 2: "-1" isn't a number of trucks`
  expect complaint(:fleet, "trucks\n9223372036854775808").starts_with("fleet.csv, line 2: ")
  expect complaint(:fleet, "trucks\n2\n3") == "fleet.csv, line 3: there can only be one fleet size"
  expect complaint(:fleet, "trucks\n") == "fleet.csv: it gives no fleet size"
}

test "a first row that isn't a header is refused, so that no junction is lost" {
  expect complaint(:junctions, each("A\nB\n", ""))
    == `junctions.csv: the header row has no "junction"`
  expect complaint(:roads, "from,to,seconds\n") == `roads.csv: the header row has no "minutes"`
}

test "a blank row is skipped, however many cells it has" {
  blank = each("", "  ", ",", ",,", ", ,,,")
  town = parse_town(two_junctions, "{blank}\nfrom,to,minutes\n{blank}\nA,B,1\n", "junction\n")
  expect town.roads == [Road { from: 0, to: 1, time: 1000 }]
}

test "a row that isn't valid CSV is refused, so that the rows after it aren't lost" {
  expect complaint(:roads, "from,to,minutes\nA,B,1\n\"B,A,1\nA,A,1\n")
    == "roads.csv, line 3: {open_quote}"
  expect complaint(:roads, "from,to,minutes\nA,B,1\nB,A\nA,A,1\n")
    == "roads.csv, line 3: a row has a different number of cells than the header"
}

test "a ditto mark is refused, so that the rows up to the next one aren't lost" {
  expect complaint(:junctions, "junction,district\nA,North\nB,\"\nIsle,\"\n")
    == "junctions.csv, line 3: {open_quote}"
  expect complaint(:roads, "street,from,to,minutes\nElm,A,B,1\n\",B,A,1\n\",B,B,2\n")
    == "roads.csv, line 3: {open_quote}"
  expect complaint(:junctions, "a,b,junction,c\n\",\",A,\"\n90\",\",B,\"\n")
    == "junctions.csv, line 2: {open_quote}"
}

test "a note may have commas, but not several lines" {
  town = parse_town("junction,note\nA,\", or so\"\nB,\n", "from,to,minutes\n", "junction\n")
  expect town.names == ["A", "B"]

  note = each("12 Elm St\nSpringfield, IL", "12 Elm St,\r\nSpringfield,\r\n", "\nshut", "a\rb")
  expect complaint(:junctions, "junction,note\nA,\"{note}\"\nB,\n")
    == "junctions.csv, line 2: {open_quote}"
}

test "a misplaced quote or CR isn't taken for an open quote" {
  (row, kind) = each(
    (`B,bridge 90"`, csv.ErrorKind.bare_quote),
    (`B,"90" high`, csv.ErrorKind.text_after_quote),
    ("B,x\rC,y", csv.ErrorKind.bare_cr),
    ("B,x\r\r\n", csv.ErrorKind.bare_cr),
    ("B,x\r", csv.ErrorKind.bare_cr),
  )

  expect complaint(:junctions, "junction,note\nA,\n{row}")
    == "junctions.csv, line 3: {kind.message()}"
}

test "a byte-order mark is only dropped from the start of a file" {
  town = parse_town("\u{feff}junction\nA\n\u{feff}A\n", "from,to,minutes\n", "junction\n")
  expect town.names == ["A", "\u{feff}A"]
}

test "a header can't name a column twice, since either could be the one that's meant" {
  expect complaint(:roads, "from,to,minutes, To\nA,B,1,A")
    == "roads.csv, line 1: two columns have the same name"
  expect complaint(:roads, "from,to,minutes,,\nA,B,1,x,y") == "nothing"
}

test "parking.csv's first unknown header is quoted, with its first odd character" {
  (header, problem) = each(
    ("junction, Address ,fixd", bad_header("Address")),
    ("junction,my note,é", bad_header("my note")),
    ("junction,capacity (trucks)", bad_header("capacity (trucks)")),
    ("junction,“capacity”", bad_header("“capacity”", "U+201C")),
    ("junction,\u{a0}", bad_header("\u{a0}", "U+00A0")),
    ("junction,\tfi\u{7f}xed", bad_header("fi\u{7f}xed", "U+007F")),
    ("junction,\u{1f69a}", bad_header("\u{1f69a}", "U+1F69A")),
    ("\u{feff}\u{feff}fixed,junction", bad_header("\u{feff}fixed", "U+FEFF")),
  )

  expect complaint(:parking, header) == "parking.csv, line 1: {problem}"
}

test "a missing or repeated header is pointed out before an unknown one" {
  expect complaint(:parking, "junctoin,fixd") == `parking.csv: the header row has no "junction"`
  expect complaint(:parking, "fixd,junction,note,Note")
    == "parking.csv, line 1: two columns have the same name"
}

test "a name is refused for just the characters that a terminal can't be shown" {
  row = Row { file: :junctions, line: 2, cells: [], written: [] }
  for code in 0..=0x10ffff {
    name = "x{Char.of(u32(code)) else continue}y"
    var is_refused = false
    row.check_printable(name) catch _ { is_refused = true }
    expect is_refused == (printf.replace_control_chars(name) != name)
  }
}

test "a name's first unprintable character is given, once spaces and tabs around it are dropped" {
  expect complaint(:junctions, "junction\n \tA\t \n\n\t\u{202e}B\u{7}\n")
    == "junctions.csv, line 4: {unprintable("U+202E")}"
}

test "a travel time is never rounded or guessed" {
  minutes = each("-1", "0.0001", "1000000.001", "1e30", "NaN", "3 min")
  expect complaint(:roads, "from,to,minutes\nA,B,{minutes}")
    == "roads.csv, line 2: {bad_minutes(minutes)}"
}

test "a limit is empty, or a whole number from 0 to 1000" {
  column = each("capacity", "fixed")
  expect complaint(:parking, "junction,{column}\nA,{each("", " ", "0", "007", "1000")}")
    == "nothing"
  value = each("-1", "+1", "1.0", "1001", "1e2", "none", "1 000", "\u{a0}", "99999999999999999999")
  expect complaint(:parking, "junction,{column}\nB,\nA,{value}")
    == "parking.csv, line 3: \"{value}\" in \"{column}\" isn't a whole number from 0 to 1000"
}

test "a spot can only be repeated if neither row fills a limit" {
  column = each("capacity", "fixed")
  expect complaint(:parking, "junction,{column}\nA,\nB,1\nA,") == "nothing"
  (first, second) = each(("1", "1"), ("", "0"), ("0", ""))
  expect complaint(:parking, "junction,{column}\nA,{first}\nB,\nA,{second}")
    == "parking.csv, line 4: {repeated_spot("A")}"
}

test "a spot can't have more fixed trucks than its capacity" {
  expect complaint(:parking, "junction,capacity,fixed\nA,2,2\nB,0,0") == "nothing"
  expect complaint(:parking, "junction,capacity,fixed\nA,,1000\nB,0,1")
    == `parking.csv, line 3: "fixed" is 1, but "capacity" is only 0`
}

test "a damaged file is read or refused, without a panic" (file: File, position: u8, byte: u8?) {
  var bytes = copy "junction,from,to,minutes,trucks\n\"A\",A,B,1.5,2\r\nB,B,A,2,\n".bytes
  at = Int(position) % bytes.size
  if byte is some(new_byte) { bytes[at] = new_byte } else { bytes.truncate(at) }
  said = complaint(file, bytes.utf8_lossy())
  expect said == "nothing" or said.starts_with(file.file_name())
}

test "a town holds all that its files say, and nothing else" (seed: u64) {
  var rng = random.new(seed)
  town = each_drawn_town(edit rng, 12)
  fleet = rng.below(1000)
  texts = sheets_of(edit rng, town, fleet).map(sheet => sheet.spell(edit rng).text)

  found = parse_town(texts[0], texts[1], texts[2])
  expect found.names == town.names
  expect found.roads == town.roads
  expect found.spots == town.spots and found.limits == town.limits
  expect parse_fleet(texts[3]) == fleet
}

type Slip = empty_cell | wrong_value | repeated_row

// Spoils one row, and returns its position and what should be said of it. It returns none where
// that slip wouldn't be a mistake.
fn spoil(edit rng: Rng, file: File, edit sheet: Sheet, slip: Slip) -> (Int, Text)? {
  if sheet.rows.is_empty() { return none }
  at = rng.below(sheet.rows.size)
  column = rng.below(sheet.header.size)
  match slip {
    :empty_cell => {
      if sheet.header[column] is "capacity" | "fixed" { return none }

      // A note keeps the row from being blank.
      sheet.header.push("note: remark")
      for edit row in sheet.rows { row.push("checked") }
      sheet.rows[at][column] = ""
      (at, "the \"{sheet.header[column]}\" cell is empty")
    }
    :wrong_value => {
      (value, problem) = match sheet.header[column] {
        "minutes" => ("2.0005", "a number of minutes from 0 to 1000000, with at most 3 decimals")
        "trucks" => ("2.5", "a number of trucks")
        "capacity" | "fixed" => ("1001", "a whole number from 0 to 1000")
        else => ("MILL", "in junctions.csv")
      }

      if file == :junctions { return none }
      sheet.rows[at][column] = value
      place: Text = if value == "1001" { " in \"{sheet.header[column]}\"" } else { "" }
      (at, "\"{value}\"{place} isn't {problem}")
    }
    :repeated_row => {
      later = rng.between(at + 1, sheet.rows.size)
      sheet.rows.insert(later, sheet.rows[at])
      match file {
        :junctions => (later, "\"{sheet.rows[at][0]}\" is listed twice")
        :fleet => (later, "there can only be one fleet size")
        :parking if sheet.rows[at][1..].any(cell => not cell.is_empty()) => {
          (later, repeated_spot(sheet.rows[at][0]))
        }
        :roads | :parking => none
      }
    }
  }
}

test "a mistake in any row of a drawn file is pointed out, on its own line" (seed: u64) {
  var rng = random.new(seed)
  sound = sheets_of(edit rng, each_drawn_town(edit rng, 12), 3)
  for file in File.all {
    for slip in Slip.all {
      var sheets = copy sound
      (at, message) = spoil(edit rng, file, edit sheets[Int(file)], slip) else continue
      files = sheets.map(sheet => sheet.spell(edit rng))
      expected = Mistake { file, line: files[Int(file)].lines[at], message }
      if file == :fleet {
        expect parse_fleet(files[3].text) fails mistake and mistake == expected
      } else {
        expect parse_town(files[0].text, files[1].text, files[2].text) fails mistake
          and mistake == expected
      }
    }
  }
}

// Writes a sheet as someone might type it, with a row on each line and no thought for CSV's quotes.
// Some of its remarks are ditto marks, start with a quote, or have a mark for inches.
fn typed_by_hand(edit rng: Rng, sheet: Sheet) -> Text {
  var rows = [sheet.header] + sheet.rows
  for number in 0..rng.between(1, 3) {
    column = rng.between(0, rows[0].size)
    for at, edit row in rows {
      remark = match rng.below(12) {
        _ if at == 0 => "note {number}"
        0..=2 => `"`
        3 => `" `
        4 => `clearance 90"`
        5 => ""
        6 => `"North`
        else => "North"
      }

      row.insert(column, remark)
    }
  }

  ending = if rng.chance(0.5) { "\n" } else { "\r\n" }
  rows.map(row => row.join(",") + ending).join("")
}

test "a file that's typed by hand is read in full, or else refused" (seed: u64) {
  var rng = random.new(seed)
  town = random_town(rng.next(), 4)
  sheets = sheets_of(edit rng, town, 3)
  for file in [File.junctions, File.roads, File.parking] {
    var texts = sheets.map(sheet => sheet.spell(edit rng).text)
    for _ in 0..20 {
      texts[Int(file)] = typed_by_hand(edit rng, sheets[Int(file)])
      found = parse_town(texts[0], texts[1], texts[2]) catch mistake {
        expect mistake.file == file and texts[Int(file)].has('"')
        continue
      }

      expect (found.names, found.roads, found.spots) == (town.names, town.roads, town.spots)
    }
  }
}

test "a quote that's left open is refused on its own line, whatever follows" (seed: u64) {
  var rng = random.new(seed)
  sheets = sheets_of(edit rng, draw_town(edit rng, 12), 3)
  for file in File.all {
    var texts = sheets.map(sheet => sheet.spell(edit rng).text)
    var lines = texts[Int(file)].split('\n').map(line => copy line)
    at = rng.between(0, lines.size)
    lines.insert(at, open_quote_row(edit rng))
    texts[Int(file)] = lines.join("\n")

    expected = Mistake { file, line: at + 1, message: open_quote }
    if file == :fleet {
      expect parse_fleet(texts[3]) fails mistake and mistake == expected
    } else {
      expect parse_town(texts[0], texts[1], texts[2]) fails mistake and mistake == expected
    }
  }
}

// Returns a row with a quote that's still open at a line break, and may be closed after it.
fn open_quote_row(edit rng: Rng) -> Text {
  parts: List<List<Text>> = [
    ["", ",", "A,", `"a, ""b""",,`],
    [`"`, `" `, `"North`, `""" or, so`],
    ["\n", "\r\n", "\r"],
    ["", `"`, `",`, `Isle,bridge 90"`, `90" high`, `",9"`, `","`],
  ]

  parts.map(choices => copy choices[rng.below(choices.size)]).join("")
}

test "a last row with no line break is used, though it may have been cut short" {
  town = parse_town(two_junctions, "from,to,minutes\nA,B,1", "junction\n")
  expect town.roads == [Road { from: 0, to: 1, time: 1000 }]
}
