// Reads the town from junctions.csv, roads.csv and parking.csv.
part of input

// Returns each junction's number, by its name.
fn parse_junctions(text: Str) -> Map<Text, Size> {
  claim if succeeds {
    is_numbered(result) and are_junctions(result.keys(), records(text, ["junction"]))
  }

  claim if succeeds {
    every name in result.keys() { is_printable(name) }
  }

  var numbers = Map<Text, Size>(), rows = Rows.new(:junctions, text)
  spec all = records(text, ["junction"])
  while rows.next() is some(row) {
    invariant numbers.size <= all.size and rows.remaining() == all[numbers.size..]
    invariant is_numbered(numbers) and are_junctions(numbers.keys(), all[..numbers.size])
    invariant every each in numbers.keys() { is_printable(each) }

    name = row.cell(:junction)
    row.check_printable(name)
    if numbers.has(name) { fail row.mistake("\"{name}\" is listed twice") }
    numbers[name] = numbers.size
  }

  if numbers.is_empty() {
    fail Mistake { file: :junctions, line: none, message: "it lists no junctions" }
  }

  numbers
}

fn parse_roads(text: Str, numbers: Map<Text, Size>) -> List<Road> {
  proved require is_numbered(numbers)
  claim if succeeds {
    are_roads(result, numbers.keys(), records(text, ["from", "to", "minutes"]))
  }

  var roads = List<Road>(), rows = Rows.new(:roads, text)
  spec all = records(text, ["from", "to", "minutes"])
  while rows.next() is some(row) {
    invariant roads.size <= all.size and rows.remaining() == all[roads.size..]
    invariant are_roads(roads, numbers.keys(), all[..roads.size])  // Each row so far is a road.

    from = row.junction(:from, numbers)
    to = row.junction(:to, numbers)
    roads.push(Road { from, to, time: row.road_time(:minutes) })
  }

  roads
}

// Returns none if the row of parking.csv gives none.
fn Row.limits(self) -> Limits? {
  proved require @file == :parking
  claim if succeeds { are_limits(result else Limits {}, bytes_of(@cells)) }

  (given_capacity, given_fixed) = (@truck_count(:capacity), @truck_count(:fixed))
  if given_capacity is none and given_fixed is none { return none }
  capacity: Int = given_capacity else no_limit
  fixed = given_fixed else 0
  if fixed > capacity {
    fail @mistake("\"fixed\" is {fixed}, but \"capacity\" is only {capacity}")
  }

  Limits { capacity, fixed }
}

fn parse_spots(text: Str, numbers: Map<Text, Size>) -> (List<Size>, Map<Size, Limits>) {
  proved require is_numbered(numbers)
  claim if succeeds {
    are_spots(result.0, result.1, numbers.keys(), records(text, ["junction", "capacity", "fixed"]))
  }

  claim if succeeds { ignores_only_notes(text) }

  var spots = Set<Size>(), limits = Map<Size, Limits>(), rows = Rows.new(:parking, text)
  check_parking_headers(rows.header, rows.header_line)
  proof full_rows_ignore_nothing(text, bytes_of(rows.header), rows.unread())
  spec all = records(text, ["junction", "capacity", "fixed"])
  spec var done = 0
  while rows.next() is some(row) {
    invariant rows.lines.file == :parking
    invariant 0 <= done <= all.size and rows.remaining() == all[done..]
    invariant are_spots(spots.keys(), limits, numbers.keys(), all[..done])
    invariant if are_read_in_full(bytes_of(rows.header), rows.unread()) { ignores_only_notes(text) }

    row.check_unnamed_are_empty(rows.header)
    spot = row.junction(:junction, numbers)
    given = row.limits()
    if spots.has(spot) and (given is not none or limits.has(spot)) {
      fail row.mistake(
        "\"{row.cell(:junction)}\" is listed twice. A spot with limits can only have one row"
      )
    }

    spec (spots_before, limits_before) = (spots.keys(), limits)
    spots.add(spot)
    if given is some(own) { limits[spot] = own }
    prove every each in spots_before {
      spots.keys().has(each) and limits.get(each) == limits_before.get(each)
    }

    prove is_spot_in_row(spot, limits.get(spot) else Limits {}, numbers.keys(), all[done])
    proof one_more_spot(
      spots_before,
      limits_before,
      spots.keys(),
      limits,
      numbers.keys(),
      all[..done],
      all[done],
      spot,
    )
    prove all[..done + 1] == all[..done] + [all[done]]
    spec done += 1
  }

  (spots.keys(), limits)
}

pub fn parse_town(junctions_text: Str, roads_text: Str, parking_text: Str) -> Town {
  claim if succeeds { is_town_of(result, junctions_text, roads_text, parking_text) }
  claim if succeeds { ignores_only_notes(parking_text) }
  claim if succeeds {
    every name in result.names { is_printable(name) }
  }

  claim if succeeds { result.closed.is_empty() }

  numbers = parse_junctions(junctions_text)
  roads = parse_roads(roads_text, numbers)
  (spots, limits) = parse_spots(parking_text, numbers)
  Town.new(numbers.keys(), roads, spots, limits)
}
