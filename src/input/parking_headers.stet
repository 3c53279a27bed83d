// Nothing in parking.csv may be ignored, unless it's under a note's header.
part of input

// Whether all that's written in parking.csv is in a column that's read, or under a note's header.
pub spec fn ignores_only_notes(parking: [u8]) -> Bool {
  opaque

  rows = filled_rows(csv.without_bom(parking, true))
  header = rows.first() else return true
  every row in rows[1..] {
    every at, cell in row { cell.trim().size == 0 or is_read_or_note(header, at) }
  }
}

spec fn is_read_or_note(header: [List<u8>], at: Int) -> Bool {
  0 <= at < header.size
    and (at == position_of(header, "junction")
      or at == position_of(header, "capacity")
      or at == position_of(header, "fixed")
      or header[at].trim().lower_ascii().starts_with("note"))
}

spec fn is_parking_header(name: [u8]) -> Bool {
  name.size == 0
    or name == "junction"
    or name == "capacity"
    or name == "fixed"
    or name.starts_with("note")
}

// The limits are optional, so a misspelled header would otherwise drop them without a word.
fn check_parking_header(cell: Str, line: Int) {
  claim succeeds == is_parking_header(cell.bytes.trim().lower_ascii())

  name = cell.trim().lower_ascii()
  is_column = File.parking.columns.any(column => column.name == name)
  if is_column or name.is_empty() or name.starts_with("note") { return }

  var message = "the header \"{cell.trim()}\""
  if cell.trim().chars.first_where(char => char is not ' '..='~') is some(odd) {
    message.add(", which has the character {code_of(odd)},")
  }

  message.add(` isn't allowed. Use "junction", "capacity", "fixed" or one that starts with "note"`)
  fail Mistake { file: :parking, line, message }
}

fn check_parking_headers(header: [Text], line: Int) {
  proved require are_names_distinct(bytes_of(header))
  claim if succeeds { accounts_for(bytes_of(header)) }

  for at, cell in header {
    invariant every done in 0..at {
      header[done].bytes.trim().size == 0 or is_read_or_note(bytes_of(header), done)
    }

    check_parking_header(cell, line)
    proof allowed_header_is_read(bytes_of(header), at)
  }
}

// An empty header is allowed, so long as no row fills its column.
fn Row.check_unnamed_are_empty(self, header: [Text]) {
  proved require accounts_for(bytes_of(header)), @written.size == header.size
  claim if succeeds { is_read_in_full(bytes_of(header), bytes_of(@written)) }

  for at, cell in @written {
    if header[at].trim().is_empty() and not cell.trim().is_empty() {
      fail @mistake("\"{cell.trim()}\" is in column {at + 1}, which has no header")
    }
  }
}
