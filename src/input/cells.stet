// Reads one cell of a row as a junction, a time or a number of trucks.
part of input

const max_road_minutes: Minutes = 1_000_000
const max_trucks_in_cell = 1000

// Whether each name's number is its position.
spec fn is_numbered(numbers: Map<Text, Size>) -> Bool {
  every at, entry in numbers.entry_list() { entry.value == at }
}

fn Row.junction(self, column: Column, numbers: Map<Text, Size>) -> Size {
  proved require is_numbered(numbers)
  claim if succeeds { has_name(result, numbers.keys(), @cell(column)) }

  name = @cell(column)
  numbers.get(name) else fail @mistake("\"{name}\" isn't in junctions.csv")
}

fn Row.road_time(self, column: Column) -> u32 {
  claim if succeeds { is_time(result, @cell(column)) }

  cell = @cell(column)
  if Minutes.read(cell) is some(minutes) and 0 <= minutes <= max_road_minutes {
    return u32(minutes.units)
  }

  fail @mistake("\"{cell}\" isn't a number of minutes from 0 to 1000000, with at most 3 decimals")
}

// Returns none for an empty cell.
fn Row.truck_count(self, column: Column) -> Size? {
  claim if succeeds { (result is none) == @cell(column).is_empty() }
  claim if succeeds and result is some(count) { @cell(column).bytes.parse_digits(10) == count }

  cell = @cell(column)
  if cell.is_empty() { return none }
  if cell.parse_digits(10) is some(count) and count <= max_trucks_in_cell { return Size(count) }
  fail @mistake("\"{cell}\" in \"{column.name}\" isn't a whole number from 0 to 1000")
}

fn Row.check_printable(self, name: Str) {
  claim succeeds == is_printable(name)

  if name.char_list().first_where(char => char.is_unsafe_to_print()) is some(odd) {
    fail @mistake("the name has the character {code_of(odd)}, which can't be printed")
  }
}
