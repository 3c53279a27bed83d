// Finds a file's columns in its header, and picks them out of each row below it.
part of input

// A row's cells are those of its file's `columns`, in that order. Only optional ones may be empty.
type Row { file: File, line: Int, cells: List<Text> }

fn Row.mistake(self, message: Str) -> Mistake { Mistake { file: @file, line: @line, message } }

// Returns where each of the file's columns is in its header row. One that's left out is past its
// end.
fn find_columns(file: File, header: [Text], line: Int) -> List<Int> {
  claim if succeeds { header.size > 0 and are_names_distinct(bytes_of(header)) }
  claim if succeeds {
    result == file.columns.map(column => position_of(bytes_of(header), column))
  }

  names = header.map(name => name.trim().lower_ascii())
  var seen = Set<Text>()
  for at, name in names {
    invariant every i in 0..at {
      names[i].is_empty() or (seen.has(names[i]) and every j in 0..i { names[j] != names[i] })
    }

    if not name.is_empty() and not seen.add(name) { fail malformed(file, line, :duplicate_column) }
  }

  prove every i, name in bytes_of(header) { name.trim().lower_ascii() == names[i] }
  var positions = List<Int>()
  for done, column in file.columns {
    at = names.find_where(name => name == column) else header.size
    if at == header.size and done < file.required {
      fail Mistake { file, line: none, message: `the header row has no "` + column + `"` }
    }

    positions.push(at)
  }

  positions
}

// The rows of a file that haven't been read yet. They have to leave the `unnamed` columns empty.
type Rows { lines: Lines, width: Size, positions: List<Int>, unnamed: List<Size> }

spec fn Rows.fit_header(self) -> Bool { all_fit(filled_rows(@lines.rest), @width, @unnamed) }

spec fn Rows.remaining(self) -> [List<List<u8>>] {
  filled_rows(@lines.rest).map(row => cells_at(row, @positions))
}

fn Rows.new(file: File, text: Str) -> Rows {
  claim if succeeds { result.remaining() == records(text, file.columns) }
  claim if succeeds and file == :parking and result.fit_header() { ignores_only_notes(text) }

  var lines = Lines { file, rest: text.trim_prefix("\u{feff}") }
  header = lines.next_filled() else []
  positions = find_columns(file, header, lines.number)
  unnamed: List<Size> = if file == :parking { unnamed_columns(header, lines.number) } else { [] }
  proof fitting_rows_are_read(text, bytes_of(header), filled_rows(lines.rest), unnamed)
  Rows { lines, width: header.size, positions, unnamed }
}

fn Rows.next(edit self) -> Row? {
  claim if succeeds and result is some(row) {
    (old self).remaining() == [bytes_of(row.cells)] + @remaining()
  }

  claim if succeeds and result is none { (old self).remaining().size == 0 }
  claim if succeeds and (result is none or @fit_header()) { (old self).fit_header() }

  cells = try @lines.next_filled()
  (file, line) = (@lines.file, @lines.number)
  if cells.size != @width { fail malformed(file, line, :wrong_cell_count) }
  row = Row { file, line, cells: @positions.map(at => cell_at(cells, at)) }
  if row.cells.find_where(cell => cell.is_empty()) is some(at) and at < file.required {
    fail row.mistake("the \"{file.columns[at]}\" cell is empty")
  }

  row.check_unnamed(cells, @unnamed)
  row
}

fn Row.check_unnamed(self, cells: [Text], unnamed: [Size]) {
  claim if succeeds { leaves_empty(bytes_of(cells), unnamed) }

  if unnamed.first_where(at => not cells[at].trim().is_empty()) is some(at) {
    fail @mistake("\"{cells[at].trim()}\" is in column {at + 1}, which has no header")
  }
}

fn cell_at(cells: [Text], at: Int) -> Text {
  if at < cells.size { copy cells[at].trim() } else { "" }
}
