// Reads the dispatcher's CSV files. Each has a header row, and may have columns that aren't used.
import csv
import ./town { Minutes, Road, Town }

pub table File | columns: [Str] {
  junctions    | ["junction"]
  roads        | ["from", "to", "minutes"]
  parking      | ["junction"]
  fleet        | ["trucks"]
}

pub fn File.file_name(self) -> Text { "{@name}.csv" }

pub data Mistake { file: File, line: Int?, message: Text }

pub fn Mistake.explain(self) -> Text {
  place = if @line is some(line) { ", line {line}" } else { "" }
  "{@file.file_name()}{place}: {@message}"
}

const max_road_minutes: Minutes = 1_000_000

// A row's cells are those of its file's `columns`, in that order. None of them is empty.
type Row { file: File, line: Int, cells: List<Text> }

fn Row.mistake(self, message: Str) -> Mistake { Mistake { file: @file, line: @line, message } }

// Moves to the next row that isn't blank, and returns false if there's none.
fn next_filled(file: File, edit reader: csv.Reader) -> Bool {
  loop {
    has_row = reader.next() catch e { fail malformed(file, e.line, e.kind) }
    if not has_row { return false }
    if not reader.row.all(cell => cell.is_blank()) { return true }
  }
}

fn malformed(file: File, line: Int, kind: csv.ErrorKind) -> Mistake {
  Mistake { file, line, message: "{kind.message()}" }
}

// Returns where each of the file's columns is in its header row.
fn find_columns(file: File, header: [Text], line: Int) -> List<Int> {
  names = header.map(name => name.trim().lower_ascii())
  var seen = Set<Text>()
  for name in names {
    if not name.is_empty() and not seen.add(name) { fail malformed(file, line, :duplicate_column) }
  }

  file.columns.map(column => {
    names.find_where(name => name == column)
      else fail Mistake { file, line: none, message: `the header row has no "` + column + `"` }
  })
}

// It doesn't use `csv.named_reader`, which refuses a blank row that isn't as wide as the header.
fn each_row(file: File, text: Str, handle: fn(Row) fails Mistake) {
  var reader = csv.reader(text, ',')
  header: List<Text> = if next_filled(file, edit reader) { reader.row } else { [] }
  positions = find_columns(file, header, reader.line)
  while next_filled(file, edit reader) {
    if reader.row.size != header.size { fail malformed(file, reader.line, :wrong_cell_count) }
    row = Row { file, line: reader.line, cells: positions.map(at => copy reader.row[at].trim()) }
    if row.cells.find_where(cell => cell.is_empty()) is some(at) {
      fail row.mistake("the \"{file.columns[at]}\" cell is empty")
    }

    handle(row)
  }
}

fn Row.junction(self, column: Size, numbers: Map<Text, Size>) -> Size {
  numbers.get(@cells[column]) else fail @mistake("\"{@cells[column]}\" isn't in junctions.csv")
}

fn Row.road_time(self, column: Size) -> u32 {
  if Minutes.read(@cells[column]) is some(minutes) and 0 <= minutes <= max_road_minutes {
    return u32(minutes.units)
  }

  fail @mistake(
    "\"{@cells[column]}\" isn't a number of minutes from 0 to 1000000, with at most 3 decimals"
  )
}

// Returns each junction's number, by its name.
fn parse_junctions(text: Str) -> Map<Text, Size> {
  var numbers = Map<Text, Size>()
  each_row(:junctions, text, row => {
    name = row.cells[0]
    if numbers.has(name) { fail row.mistake("\"{name}\" is listed twice") }
    numbers[name] = numbers.size
  })

  if numbers.is_empty() {
    fail Mistake { file: :junctions, line: none, message: "it lists no junctions" }
  }

  numbers
}

pub fn parse_town(junctions_text: Str, roads_text: Str, parking_text: Str) -> Town {
  numbers = parse_junctions(junctions_text)
  var roads = List<Road>(), spots = Set<Size>()
  each_row(:roads, roads_text, row => {
    from = row.junction(0, numbers)
    to = row.junction(1, numbers)
    roads.push(Road { from, to, time: row.road_time(2) })
  })

  each_row(:parking, parking_text, row => { spots.add(row.junction(0, numbers)) })
  Town.new(numbers.keys(), roads, spots.keys())
}

pub type Fleet = Int where it >= 0, "can't be negative"

pub fn parse_fleet(text: Str) -> Fleet {
  var fleet: Fleet? = none
  each_row(:fleet, text, row => {
    if fleet is not none { fail row.mistake("there can only be one fleet size") }
    count = row.cells[0].parse_digits(10)
      else fail row.mistake("\"{row.cells[0]}\" isn't a number of trucks")
    fleet = count
  })

  fleet else fail Mistake { file: :fleet, line: none, message: "it gives no fleet size" }
}
