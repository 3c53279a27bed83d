// Reads the dispatcher's CSV files. Each has a header row, and may have columns that aren't used,
// though in parking.csv those have to be notes.
// The csv library is given one line at a time, so that a stray quote can't hide the lines below it.
part proofs/input

import csv
import ./town { Limits, Minutes, Road, Town, no_limit }

// The first `required` columns have to be there and be filled in. The rest are optional.
pub table File | columns: [Str]                    | required: Size {
  junctions    | ["junction"]                      | 1
  roads        | ["from", "to", "minutes"]         | 3
  parking      | ["junction", "capacity", "fixed"] | 1
  fleet        | ["trucks"]                        | 1
}

pub fn File.file_name(self) -> Text { "{@name}.csv" }

pub data Mistake { file: File, line: Int?, message: Text }

pub fn Mistake.explain(self) -> Text {
  place = if @line is some(line) { ", line {line}" } else { "" }
  "{@file.file_name()}{place}: {@message}"
}

pub fn decode(file: File, take bytes: List<u8>) -> Text {
  claim succeeds == is_utf8(old bytes)
  claim if succeeds { result == old bytes }

  if bytes.find_invalid_utf8() is some(at) {
    before = bytes[..at].utf8_lossy()
    line = 1 + before.count("\n") + before.count("\r") - before.count("\r\n")
    fail Mistake { file, line, message: "it isn't UTF-8 text. Save the file as UTF-8" }
  }

  bytes.into_text() else panic("no byte is invalid")
}

const max_road_minutes: Minutes = 1_000_000
const max_trucks_in_cell = 1000

// A row's cells are those of its file's `columns`, in that order. Only optional ones may be empty.
type Row { file: File, line: Int, cells: List<Text> }

fn Row.mistake(self, message: Str) -> Mistake { Mistake { file: @file, line: @line, message } }

// Each line is one row, with the cells that the csv library finds in that line alone. Blank rows
// are left out.
spec fn filled_rows(text: [u8]) -> [List<List<u8>>] {
  text.line_list().map(line => csv.cells_of(line, ',')).filter(row => not is_blank_row(row))
}

spec fn is_blank_row(row: [List<u8>]) -> Bool {
  every cell in row { is_blank_cell(cell) }
}

spec fn is_blank_cell(cell: [u8]) -> Bool {
  every code in utf8_chars(cell) { is_blank_char(code) }
}

// What a file says: for each row below its header, the cells that are under these columns.
pub spec fn records(text: [u8], columns: [Str]) -> [List<List<u8>>] {
  opaque

  claim every row in result { row.size == columns.size }

  rows = filled_rows(csv.without_bom(text, true))
  header = rows.first() else return []
  positions = columns.map(column => position_of(header, column))
  rows[1..].map(row => cells_at(row, positions))
}

spec fn position_of(header: [List<u8>], column: [u8]) -> Int {
  header.find_where(name => name.trim().lower_ascii() == column) else header.size
}

spec fn cells_at(row: [List<u8>], positions: [Int]) -> List<List<u8>> {
  positions.map(at => if 0 <= at < row.size { row[at].trim() } else { [] })
}

// Whether all that's written in parking.csv is in a column that's read, or under a note's header.
pub spec fn ignores_only_notes(parking: [u8]) -> Bool {
  opaque

  rows = filled_rows(csv.without_bom(parking, true))
  header = rows.first() else return true
  every row in rows[1..] {
    every at, cell in row { cell.trim().size == 0 or is_read_or_note(header, at) }
  }
}

spec fn is_read_or_note(header: [List<u8>], at: Int) -> Bool {
  0 <= at < header.size
    and (at == position_of(header, "junction")
      or at == position_of(header, "capacity")
      or at == position_of(header, "fixed")
      or header[at].trim().lower_ascii().starts_with("note"))
}

spec fn bytes_of(cells: [Text]) -> List<List<u8>> { cells.map(cell => cell.bytes) }

// What's left of a file's text, and the number of the last line that was read.
type Lines { file: File, rest: Str, number: Int = 0 }

// Returns the cells of the next row that isn't blank.
fn Lines.next_filled(edit self) -> List<Text>? {
  claim if succeeds and result is some(row) {
    filled_rows(old @rest) == [bytes_of(row)] + filled_rows(@rest)
  }

  claim if succeeds and result is none { filled_rows(old @rest).size == 0 }

  while not @rest.is_empty() {
    invariant filled_rows(@rest) == filled_rows(old @rest)

    line = @next_line()
    row = split_cells(line) catch e { fail malformed(@file, @number, e.kind) }
    if not is_blank(row) { return row }
  }

  none
}

// Returns the line without its LF or CR LF.
fn Lines.next_line(edit self) -> Str {
  claim if not (old @rest).is_empty() {
    (old @rest).bytes.line_list() == [result.bytes] + @rest.bytes.line_list()
  }

  @number += 1
  (line, after) = @rest.cut('\n')
  @rest = after else ""
  if after is none { line } else { line.trim_suffix("\r") }
}

// A lone CR can't end a row, but it's a line break, so a quote has to be closed before it.
fn split_cells(line: Str) -> List<Text> {
  claim if succeeds { bytes_of(result) == csv.cells_of(line, ',') }

  (before_cr, after_cr) = line.cut('\r')

  // Unlike `csv.reader`, this doesn't drop a byte-order mark from the start of the line.
  var reader = csv.reader_with_blank_lines(before_cr, ',')
  has_row = reader.next()
  if after_cr is not none { fail csv.ParseError { line: 1, kind: :bare_cr } }
  if has_row { reader.row } else { [""] }
}

fn is_blank(row: [Text]) -> Bool {
  claim result == is_blank_row(bytes_of(row))

  row.all(cell => cell.is_blank())
}

fn malformed(file: File, line: Int, kind: csv.ErrorKind) -> Mistake {
  message: Text = match kind {
    :unclosed_quote => "a quote isn't closed on this line, and a cell can't have several lines"
    else => "{kind.message()}"
  }

  Mistake { file, line, message }
}

// Returns where each of the file's columns is in its header row. One that's left out is past its
// end.
fn find_columns(file: File, header: [Text], line: Int) -> List<Int> {
  claim if succeeds { header.size > 0 and are_names_distinct(bytes_of(header)) }
  claim if succeeds {
    result == file.columns.map(column => position_of(bytes_of(header), column))
  }

  names = header.map(name => name.trim().lower_ascii())
  var seen = Set<Text>()
  for at, name in names {
    invariant every i in 0..at {
      names[i].is_empty() or (seen.has(names[i]) and every j in 0..i { names[j] != names[i] })
    }

    if not name.is_empty() and not seen.add(name) { fail malformed(file, line, :duplicate_column) }
  }

  prove every i, name in bytes_of(header) { name.trim().lower_ascii() == names[i] }
  var positions = List<Int>()
  for done, column in file.columns {
    at = names.find_where(name => name == column) else header.size
    if at == header.size and done < file.required {
      fail Mistake { file, line: none, message: `the header row has no "` + column + `"` }
    }

    positions.push(at)
  }

  positions
}

fn code_of(char: Char) -> Text { "U+{Int(char).hex(4).upper_ascii()}" }

// The limits are optional, so a misspelled header would otherwise drop them without a word.
fn check_parking_header(cell: Str, line: Int) {
  claim succeeds == is_parking_header(cell.bytes.trim().lower_ascii())

  name = cell.trim().lower_ascii()
  if name.is_empty() or name.starts_with("note") or File.parking.columns.has(name) { return }

  var message = "the header \"{cell.trim()}\""
  if cell.trim().chars.first_where(char => char is not ' '..='~') is some(odd) {
    message.add(", which has the character {code_of(odd)},")
  }

  message.add(` isn't allowed. Use "junction", "capacity", "fixed" or one that starts with "note"`)
  fail Mistake { file: :parking, line, message }
}

// Checks parking.csv's header row, and returns where it's empty.
fn unnamed_columns(header: [Text], line: Int) -> List<Size> {
  proved require are_names_distinct(bytes_of(header))
  claim if succeeds { accounts_for(bytes_of(header), result) }

  var unnamed = List<Size>()
  for at, cell in header {
    invariant every done in 0..at { unnamed.has(done) or is_read_or_note(bytes_of(header), done) }

    check_parking_header(cell, line)
    proof allowed_header_is_read(bytes_of(header), at)
    if cell.trim().is_empty() { unnamed.push(at) }
  }

  unnamed
}

// The rows of a file that haven't been read yet. They have to leave the `unnamed` columns empty.
type Rows { lines: Lines, width: Size, positions: List<Int>, unnamed: List<Size> }

spec fn Rows.fit_header(self) -> Bool { all_fit(filled_rows(@lines.rest), @width, @unnamed) }

spec fn Rows.remaining(self) -> [List<List<u8>>] {
  filled_rows(@lines.rest).map(row => cells_at(row, @positions))
}

fn Rows.new(file: File, text: Str) -> Rows {
  claim if succeeds { result.remaining() == records(text, file.columns) }
  claim if succeeds and file == :parking and result.fit_header() { ignores_only_notes(text) }

  var lines = Lines { file, rest: text.trim_prefix("\u{feff}") }
  header = lines.next_filled() else []
  positions = find_columns(file, header, lines.number)
  unnamed: List<Size> = if file == :parking { unnamed_columns(header, lines.number) } else { [] }
  proof fitting_rows_are_read(text, bytes_of(header), filled_rows(lines.rest), unnamed)
  Rows { lines, width: header.size, positions, unnamed }
}

fn Rows.next(edit self) -> Row? {
  claim if succeeds and result is some(row) {
    (old self).remaining() == [bytes_of(row.cells)] + @remaining()
  }

  claim if succeeds and result is none { (old self).remaining().size == 0 }
  claim if succeeds and (result is none or @fit_header()) { (old self).fit_header() }

  cells = try @lines.next_filled()
  (file, line) = (@lines.file, @lines.number)
  if cells.size != @width { fail malformed(file, line, :wrong_cell_count) }
  row = Row { file, line, cells: @positions.map(at => cell_at(cells, at)) }
  if row.cells.find_where(cell => cell.is_empty()) is some(at) and at < file.required {
    fail row.mistake("the \"{file.columns[at]}\" cell is empty")
  }

  row.check_unnamed(cells, @unnamed)
  row
}

fn Row.check_unnamed(self, cells: [Text], unnamed: [Size]) {
  claim if succeeds { leaves_empty(bytes_of(cells), unnamed) }

  if unnamed.first_where(at => not cells[at].trim().is_empty()) is some(at) {
    fail @mistake("\"{cells[at].trim()}\" is in column {at + 1}, which has no header")
  }
}

fn cell_at(cells: [Text], at: Int) -> Text {
  if at < cells.size { copy cells[at].trim() } else { "" }
}

// Whether the town has every junction, road, spot and limit that's in the files, and nothing else.
pub spec fn is_town_of(town: Town, junctions: [u8], roads: [u8], parking: [u8]) -> Bool {
  are_junctions(town.names, records(junctions, ["junction"]))
    and are_roads(town.roads, town.names, records(roads, ["from", "to", "minutes"]))
    and are_spots(town.spots, town.limits, town.names, records(parking, [
      "junction", "capacity", "fixed",
    ]))
}

// Whether a report can show the name as it is, without harm to a terminal or to its own lines.
pub spec fn is_printable(name: Str) -> Bool {
  opaque

  every char in name.chars.remaining() { not char.is_unsafe_to_print() }
}

spec fn are_junctions(names: [Text], rows: [List<List<u8>>]) -> Bool {
  names.all_distinct(name => name)
    and names.size == rows.size
    and every at, row in rows { row is [name] and names[at] == name }
}

spec fn are_roads(roads: [Road], names: [Text], rows: [List<List<u8>>]) -> Bool {
  roads.size == rows.size and every at, row in rows { is_road_in_row(roads[at], names, row) }
}

spec fn is_road_in_row(road: Road, names: [Text], row: [List<u8>]) -> Bool {
  row is [from, to, minutes]
    and has_name(road.from, names, from)
    and has_name(road.to, names, to)
    and is_time(road.time, minutes)
}

spec fn are_spots(
  spots: [Size],
  limits: Map<Size, Limits>,
  names: [Text],
  rows: [List<List<u8>>],
) -> Bool {
  spots.all_distinct(spot => spot)
    and (every spot, _ in limits { spots.has(spot) })
    and (every row in rows {
      any spot in spots {
        is_spot_in_row(spot, limits.get(spot) else Limits {}, names, row)
      }
    })
    and every spot in spots {
      any row in rows {
        is_spot_in_row(spot, limits.get(spot) else Limits {}, names, row)
      }
    }
}

spec fn is_spot_in_row(spot: Size, limits: Limits, names: [Text], row: [List<u8>]) -> Bool {
  opaque

  row is [name, ..] and has_name(spot, names, name) and are_limits(limits, row)
}

spec fn are_limits(limits: Limits, row: [List<u8>]) -> Bool {
  row is [_, capacity, fixed, ..]
    and is_count(limits.capacity, capacity, no_limit)
    and is_count(limits.fixed, fixed, 0)
}

spec fn is_count(count: Int, cell: [u8], if_empty: Int) -> Bool {
  if cell.size == 0 { count == if_empty } else { cell.parse_digits(10) == count }
}

spec fn has_name(junction: Size, names: [Text], name: [u8]) -> Bool {
  junction < names.size and names[junction] == name
}

spec fn is_time(thousandths: Int, minutes: [u8]) -> Bool {
  any text: Text {
    text == minutes and Minutes.read(text) is some(time) and time.units == thousandths
  }
}

// Whether each name's number is its position.
spec fn is_numbered(numbers: Map<Text, Size>) -> Bool {
  every at, entry in numbers.entry_list() { entry.value == at }
}

fn Row.junction(self, column: Size, numbers: Map<Text, Size>) -> Size {
  proved require is_numbered(numbers)
  claim if succeeds {
    column < @cells.size and has_name(result, numbers.keys(), @cells[column])
  }

  numbers.get(@cells[column]) else fail @mistake("\"{@cells[column]}\" isn't in junctions.csv")
}

fn Row.road_time(self, column: Size) -> u32 {
  claim if succeeds { column < @cells.size and is_time(result, @cells[column]) }

  if Minutes.read(@cells[column]) is some(minutes) and 0 <= minutes <= max_road_minutes {
    return u32(minutes.units)
  }

  fail @mistake(
    "\"{@cells[column]}\" isn't a number of minutes from 0 to 1000000, with at most 3 decimals"
  )
}

// Returns none for an empty cell.
fn Row.truck_count(self, column: Size) -> Size? {
  claim if succeeds {
    column < @cells.size and (result is none) == @cells[column].is_empty()
  }

  claim if succeeds and result is some(count) { @cells[column].bytes.parse_digits(10) == count }

  cell = @cells[column]
  if cell.is_empty() { return none }
  if cell.parse_digits(10) is some(count) and count <= max_trucks_in_cell { return Size(count) }
  fail @mistake("\"{cell}\" in \"{@file.columns[column]}\" isn't a whole number from 0 to 1000")
}

// Returns none if the row of parking.csv gives none.
fn Row.limits(self) -> Limits? {
  claim if succeeds { are_limits(result else Limits {}, bytes_of(@cells)) }

  (given_capacity, given_fixed) = (@truck_count(1), @truck_count(2))
  if given_capacity is none and given_fixed is none { return none }
  capacity: Int = given_capacity else no_limit
  fixed = given_fixed else 0
  if fixed > capacity {
    fail @mistake("\"fixed\" is {fixed}, but \"capacity\" is only {capacity}")
  }

  Limits { capacity, fixed }
}

fn Row.check_printable(self, name: Str) {
  claim succeeds == is_printable(name)

  if name.char_list().first_where(char => char.is_unsafe_to_print()) is some(odd) {
    fail @mistake("the name has the character {code_of(odd)}, which can't be printed")
  }
}

// Returns each junction's number, by its name.
fn parse_junctions(text: Str) -> Map<Text, Size> {
  claim if succeeds {
    is_numbered(result) and are_junctions(result.keys(), records(text, ["junction"]))
  }

  claim if succeeds {
    every name in result.keys() { is_printable(name) }
  }

  var numbers = Map<Text, Size>(), rows = Rows.new(:junctions, text)
  spec all = records(text, ["junction"])
  while rows.next() is some(row) {
    invariant numbers.size <= all.size and rows.remaining() == all[numbers.size..]
    invariant is_numbered(numbers) and are_junctions(numbers.keys(), all[..numbers.size])
    invariant every each in numbers.keys() { is_printable(each) }

    name = row.cells[0]
    row.check_printable(name)
    if numbers.has(name) { fail row.mistake("\"{name}\" is listed twice") }
    numbers[name] = numbers.size
  }

  if numbers.is_empty() {
    fail Mistake { file: :junctions, line: none, message: "it lists no junctions" }
  }

  numbers
}

fn parse_roads(text: Str, numbers: Map<Text, Size>) -> List<Road> {
  proved require is_numbered(numbers)
  claim if succeeds {
    are_roads(result, numbers.keys(), records(text, ["from", "to", "minutes"]))
  }

  var roads = List<Road>(), rows = Rows.new(:roads, text)
  spec all = records(text, ["from", "to", "minutes"])
  while rows.next() is some(row) {
    invariant roads.size <= all.size and rows.remaining() == all[roads.size..]
    invariant are_roads(roads, numbers.keys(), all[..roads.size])  // Each row so far is a road.

    from = row.junction(0, numbers)
    to = row.junction(1, numbers)
    roads.push(Road { from, to, time: row.road_time(2) })
  }

  roads
}

fn parse_spots(text: Str, numbers: Map<Text, Size>) -> (List<Size>, Map<Size, Limits>) {
  proved require is_numbered(numbers)
  claim if succeeds {
    are_spots(result.0, result.1, numbers.keys(), records(text, ["junction", "capacity", "fixed"]))
  }

  claim if succeeds { ignores_only_notes(text) }

  var spots = Set<Size>(), limits = Map<Size, Limits>(), rows = Rows.new(:parking, text)
  spec all = records(text, ["junction", "capacity", "fixed"])
  spec var done = 0
  while rows.next() is some(row) {
    invariant 0 <= done <= all.size and rows.remaining() == all[done..]
    invariant are_spots(spots.keys(), limits, numbers.keys(), all[..done])
    invariant if rows.fit_header() { ignores_only_notes(text) }

    spot = row.junction(0, numbers)
    given = row.limits()
    if spots.has(spot) and (given is not none or limits.has(spot)) {
      fail row.mistake(
        "\"{row.cells[0]}\" is listed twice. A spot with limits can only have one row"
      )
    }

    spec (spots_before, limits_before) = (spots.keys(), limits)
    spots.add(spot)
    if given is some(own) { limits[spot] = own }
    prove every each in spots_before {
      spots.keys().has(each) and limits.get(each) == limits_before.get(each)
    }

    prove is_spot_in_row(spot, limits.get(spot) else Limits {}, numbers.keys(), all[done])
    proof one_more_spot(
      spots_before,
      limits_before,
      spots.keys(),
      limits,
      numbers.keys(),
      all[..done],
      all[done],
      spot,
    )
    prove all[..done + 1] == all[..done] + [all[done]]
    spec done += 1
  }

  (spots.keys(), limits)
}

pub fn parse_town(junctions_text: Str, roads_text: Str, parking_text: Str) -> Town {
  claim if succeeds { is_town_of(result, junctions_text, roads_text, parking_text) }
  claim if succeeds { ignores_only_notes(parking_text) }
  claim if succeeds {
    every name in result.names { is_printable(name) }
  }

  claim if succeeds { result.closed.is_empty() }

  numbers = parse_junctions(junctions_text)
  roads = parse_roads(roads_text, numbers)
  (spots, limits) = parse_spots(parking_text, numbers)
  Town.new(numbers.keys(), roads, spots, limits)
}

pub type Fleet = Int where it >= 0, "can't be negative"

pub fn parse_fleet(text: Str) -> Fleet {
  claim if succeeds { gives_fleet(text, result) }

  var rows = Rows.new(:fleet, text)
  row = rows.next()
    else fail Mistake { file: :fleet, line: none, message: "it gives no fleet size" }
  fleet = row.cells[0].parse_digits(10)
    else fail row.mistake("\"{row.cells[0]}\" isn't a number of trucks")
  if rows.next() is some(extra) { fail extra.mistake("there can only be one fleet size") }
  fleet
}

pub fn check_fleet(town: Town, fleet: Int) {
  claim succeeds == (town.fixed_count() <= fleet)

  fixed = town.fixed_count()
  if fixed > fleet {
    message = "the \"fixed\" column adds up to {fixed}, but the fleet size is only {fleet}"
    fail Mistake { file: :parking, line: none, message }
  }
}

pub spec fn gives_fleet(text: [u8], fleet: Int) -> Bool {
  records(text, ["trucks"]) is [[trucks]] and trucks.parse_digits(10) == fleet
}
