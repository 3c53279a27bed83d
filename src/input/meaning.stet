// What the files say, in the terms that the claims use. None of this is built into the program, and
// it shares no code with the parts that read the files, so that one slip can't change both.
part of input

// Each line is one row, with the cells that the csv library finds in that line alone. Blank rows
// are left out.
spec fn filled_rows(text: [u8]) -> [List<List<u8>>] {
  text.line_list().map(line => csv.cells_of(line, ',')).filter(row => not is_blank_row(row))
}

spec fn is_blank_row(row: [List<u8>]) -> Bool {
  every cell in row { is_blank_cell(cell) }
}

spec fn is_blank_cell(cell: [u8]) -> Bool {
  every code in utf8_chars(cell) { is_blank_char(code) }
}

// What a file says: for each row below its header, the cells that are under these columns.
pub spec fn records(text: [u8], columns: [Str]) -> [List<List<u8>>] {
  opaque

  claim every row in result { row.size == columns.size }

  rows = filled_rows(csv.without_bom(text, true))
  header = rows.first() else return []
  positions = columns.map(column => position_of(header, column))
  rows[1..].map(row => cells_at(row, positions))
}

spec fn position_of(header: [List<u8>], column: [u8]) -> Int {
  header.find_where(name => name.trim().lower_ascii() == column) else header.size
}

spec fn are_names_distinct(header: [List<u8>]) -> Bool {
  opaque

  every i, cell in header {
    cell.trim().lower_ascii().size == 0
      or every j in 0..i { header[j].trim().lower_ascii() != cell.trim().lower_ascii() }
  }
}

spec fn cells_at(row: [List<u8>], positions: [Int]) -> List<List<u8>> {
  positions.map(at => if 0 <= at < row.size { row[at].trim() } else { [] })
}

spec fn bytes_of(cells: [Text]) -> List<List<u8>> { cells.map(cell => cell.bytes) }

// Whether the town has every junction, road, spot and limit that's in the files, and nothing else.
pub spec fn is_town_of(town: Town, junctions: [u8], roads: [u8], parking: [u8]) -> Bool {
  are_junctions(town.names, records(junctions, ["junction"]))
    and are_roads(town.roads, town.names, records(roads, ["from", "to", "minutes"]))
    and are_spots(town.spots, town.limits, town.names, records(parking, [
      "junction", "capacity", "fixed",
    ]))
}

// Whether a report can show the name as it is, without harm to a terminal or to its own lines.
pub spec fn is_printable(name: Str) -> Bool {
  opaque

  every char in name.chars.remaining() { not char.is_unsafe_to_print() }
}

spec fn are_junctions(names: [Text], rows: [List<List<u8>>]) -> Bool {
  names.all_distinct(name => name)
    and names.size == rows.size
    and every at, row in rows { row is [name] and names[at] == name }
}

spec fn are_roads(roads: [Road], names: [Text], rows: [List<List<u8>>]) -> Bool {
  roads.size == rows.size and every at, row in rows { is_road_in_row(roads[at], names, row) }
}

spec fn is_road_in_row(road: Road, names: [Text], row: [List<u8>]) -> Bool {
  row is [from, to, minutes]
    and has_name(road.from, names, from)
    and has_name(road.to, names, to)
    and is_time(road.time, minutes)
}

spec fn are_spots(
  spots: [Size],
  limits: Map<Size, Limits>,
  names: [Text],
  rows: [List<List<u8>>],
) -> Bool {
  spots.all_distinct(spot => spot)
    and (every spot, _ in limits { spots.has(spot) })
    and (every row in rows {
      any spot in spots {
        is_spot_in_row(spot, limits.get(spot) else Limits {}, names, row)
      }
    })
    and every spot in spots {
      any row in rows {
        is_spot_in_row(spot, limits.get(spot) else Limits {}, names, row)
      }
    }
}

spec fn is_spot_in_row(spot: Size, limits: Limits, names: [Text], row: [List<u8>]) -> Bool {
  opaque

  row is [name, ..] and has_name(spot, names, name) and are_limits(limits, row)
}

spec fn are_limits(limits: Limits, row: [List<u8>]) -> Bool {
  row is [_, capacity, fixed, ..]
    and is_count(limits.capacity, capacity, no_limit)
    and is_count(limits.fixed, fixed, 0)
}

spec fn is_count(count: Int, cell: [u8], if_empty: Int) -> Bool {
  if cell.size == 0 { count == if_empty } else { cell.parse_digits(10) == count }
}

spec fn has_name(junction: Size, names: [Text], name: [u8]) -> Bool {
  junction < names.size and names[junction] == name
}

spec fn is_time(thousandths: Int, minutes: [u8]) -> Bool {
  any text: Text {
    text == minutes and Minutes.read(text) is some(time) and time.units == thousandths
  }
}

pub spec fn gives_fleet(text: [u8], fleet: Int) -> Bool {
  records(text, ["trucks"]) is [[trucks]] and trucks.parse_digits(10) == fleet
}
