// Draws towns, and writes their files in the many ways that a person or a spreadsheet might.
import random { Rng }
import ../town { Road, Town, no_limit }
import ./folders { Folder, lane }
import ./model { limits_of }
import ./towns { Kind, of_kind, random_town }

// Some of these need quotes, have an unseen joiner, differ only in case or spaces, or look like a
// number or a header.
const awkward_names: List<Text> = [
  "Mill Lane",
  "Mill  Lane",
  "mill lane",
  "Mill",
  "Elm, 5th",
  `The "Bend"`,
  "Café",
  "Rings\u{200d}twice",
  "0",
  "1",
  "01",
  "junction",
  "from",
  "#3",
]

// Returns a random town, with awkward names and times of any size.
pub fn draw_town(edit rng: Rng, max_junctions: Size) -> Town {
  plain = random_town(rng.next(), max_junctions)
  scale = rng.choice([u32(1), 250, 1_000_001]) else panic("there are scales")
  Town.new(
    rng.sample(awkward_names, plain.names.size),
    plain.roads.map(road => Road { ..road, time: road.time * scale }),
    plain.spots,
    Map(),
  )
}

// A test that calls this runs once for each kind of town.
pub fn each_drawn_town(edit rng: Rng, max_junctions: Size) -> Town {
  town = draw_town(edit rng, max_junctions)
  of_kind(town, each(Kind.all), rng.next())
}

// What a file says, before it's spelled out as CSV. A strict one's spare columns have to be notes,
// or else empty.
pub data Sheet { header: List<Text>, rows: List<List<Text>>, is_strict: Bool = false }

// Returns the junctions, the roads and the parking, and the fleet.
pub fn sheets_of(edit rng: Rng, town: Town, fleet: Int) -> List<Sheet> {
  var roads = List<List<Text>>()
  for road in town.roads {
    minutes = if rng.chance(0.5) { short_minutes(road.time) } else { long_minutes(road.time) }
    roads.push([town.names[road.from], town.names[road.to], minutes])
  }

  [
    Sheet { header: ["junction"], rows: town.names.map(name => List.filled(1, name)) },
    Sheet { header: ["from", "to", "minutes"], rows: roads },
    parking_sheet(edit rng, town),
    Sheet { header: ["trucks"], rows: [["{fleet}"]] },
  ]
}

pub fn spelled_folder(edit rng: Rng, town: Town, fleet: Int) -> Folder {
  texts = sheets_of(edit rng, town, fleet).map(sheet => sheet.spell(edit rng).text)
  Folder { junctions: texts[0], roads: texts[1], parking: texts[2], fleet: texts[3] }
}

// A spot with no limits may be repeated, and a column that's empty may be left out.
fn parking_sheet(edit rng: Rng, town: Town) -> Sheet {
  var sheet = Sheet { header: ["junction", "capacity", "fixed"], rows: [], is_strict: true }
  for at, spot in town.spots {
    limits = limits_of(town, spot)
    capacity: Text = if limits.capacity == no_limit { "" } else { "{limits.capacity}" }
    fixed: Text = if town.limits.has(spot) and (limits.fixed > 0 or rng.chance(0.3)) {
      "{limits.fixed}"
    } else {
      ""
    }

    sheet.rows.push([town.names[spot], capacity, fixed])

    earlier = town.spots[rng.below(at + 1)]
    if rng.chance(0.2) and not town.limits.has(earlier) {
      sheet.rows.push([town.names[earlier], "", ""])
    }
  }

  for column in reverse 1..sheet.header.size {
    if sheet.rows.any(row => not row[column].is_empty()) or rng.chance(0.2) { continue }
    _ = sheet.header.remove(column)
    for edit row in sheet.rows { _ = row.remove(column) }
  }

  sheet
}

fn long_minutes(time: Int) -> Text { "{time / 1000}.{(time % 1000).zero_pad(3)}" }

// Writes thousandths of a minute with no more decimals than they need.
pub fn short_minutes(time: Int) -> Text {
  var text = long_minutes(time)
  while text.ends_with("0") { _ = text.pop() }
  text.trim_suffix(".")
}

// A file's text, and the line on which each of its sheet's rows starts.
pub data Spelled { text: Text, lines: List<Int> }

// Shuffles the columns and adds others, and varies the case of the header, the spaces, the quotes,
// the line endings and the blank rows.
pub fn Sheet.spell(self, edit rng: Rng) -> Spelled {
  extras = rng.sample(["note", if @is_strict { "Notes: to do" } else { "to do" }, ""], rng.below(3))
  var order = List.filled_by(@header.size + extras.size, column => column)
  rng.shuffle(edit order)
  ending = if rng.chance(0.5) { "\n" } else { "\r\n" }

  var text: Text = if rng.chance(0.2) { "\u{feff}" } else { "" }, lines = List<Int>()
  header = if rng.chance(0.5) { @header.map(name => name.upper_ascii()) } else { copy @header }
  text.add(blank_rows(edit rng, order.size, ending))
  text.add(spell_row(edit rng, header + extras.map(name => copy name), order))
  for row in @rows {
    text.add(ending + blank_rows(edit rng, order.size, ending))
    lines.push(text.count("\n") + 1)
    var remarks = rng.sample(awkward_names, extras.size)
    if @is_strict and extras.find("") is some(unnamed) { remarks[unnamed] = "" }
    text.add(spell_row(edit rng, row + remarks, order))
  }

  if rng.chance(0.5) { text.add(ending + blank_rows(edit rng, order.size, ending)) }
  Spelled { text, lines }
}

fn blank_rows(edit rng: Rng, columns: Int, ending: Str) -> Text {
  match rng.below(16) {
    0 => ending
    1 => ",".repeat(columns - 1) + ending
    2 => " \t" + ending
    3 => ", ,,,,," + ending + ending
    else => ""
  }
}

fn spell_row(edit rng: Rng, cells: [Text], order: [Int]) -> Text {
  var spelled = List<Text>()
  for column in order {
    cell = " ".repeat(rng.below(2)) + cells[column] + " ".repeat(rng.below(2))
    is_quoted = cell.has(',') or cell.has('"') or rng.chance(0.2)
    spelled.push(if is_quoted { `"` + cell.replace(`"`, `""`) + `"` } else { cell })
  }

  spelled.join(",")
}
