// Finds a file's columns in its header, and picks them out of each row below it.
part of input

// A row's `cells` are those of its file's `columns`, in that order. Only optional ones may be
// empty. `written` has all the cells of its line, as they stand there.
type Row { file: File, line: Int, cells: List<Text>, written: List<Text> }

fn Row.mistake(self, message: Str) -> Mistake { Mistake { file: @file, line: @line, message } }

fn Row.cell(self, column: Column) -> Str {
  @cells[@file.columns.find(column) else panic("the row's file has the column")]
}

// Returns where each of the file's columns is in its header row. One that's left out is past its
// end.
fn find_columns(file: File, header: [Text], line: Int) -> List<Int> {
  claim if succeeds { header.size > 0 and are_names_distinct(bytes_of(header)) }
  claim if succeeds {
    result == file.columns.map(column => position_of(bytes_of(header), column.name))
  }

  names = header.map(name => name.trim().lower_ascii())
  var seen = Set<Text>()
  for at, name in names {
    invariant every i in 0..at {
      names[i].is_empty() or (seen.has(names[i]) and every j in 0..i { names[j] != names[i] })
    }

    if not name.is_empty() and not seen.add(name) { fail malformed(file, line, :duplicate_column) }
  }

  prove every i, name in bytes_of(header) { name.trim().lower_ascii() == names[i] }
  var positions = List<Int>()
  for done, column in file.columns {
    invariant positions
      == file.columns[..done].map(each => position_of(bytes_of(header), each.name))

    at = names.find_where(name => name == column.name) else header.size
    if at == header.size and done < file.required {
      fail Mistake { file, line: none, message: `the header row has no "` + column.name + `"` }
    }

    positions.push(at)
  }

  positions
}

// A file's header, and the rows that haven't been read yet.
type Rows { lines: Lines, header: List<Text>, header_line: Int, positions: List<Int> }

spec fn Rows.unread(self) -> [List<List<u8>>] { filled_rows(@lines.rest) }

spec fn Rows.remaining(self) -> [List<List<u8>>] { @unread().map(row => cells_at(row, @positions)) }

fn Rows.new(file: File, text: Str) -> Rows {
  claim if succeeds { result.lines.file == file }
  claim if succeeds {
    result.remaining() == records(text, file.columns.map(column => column.name))
  }

  claim if succeeds {
    filled_rows(csv.without_bom(text, true)) == [bytes_of(result.header)] + result.unread()
      and are_names_distinct(bytes_of(result.header))
  }

  var lines = Lines { file, rest: text.trim_prefix("\u{feff}") }
  header = lines.next_filled() else []
  positions = find_columns(file, header, lines.number)
  prove filled_rows(csv.without_bom(text, true)) == [bytes_of(header)] + filled_rows(lines.rest)
  Rows { lines, header, header_line: lines.number, positions }
}

fn Rows.next(edit self) -> Row? {
  claim if succeeds and result is some(row) {
    (old self).remaining() == [bytes_of(row.cells)] + @remaining()
  }

  claim if succeeds and result is some(row) {
    (old self).unread() == [bytes_of(row.written)] + @unread() and row.written.size == @header.size
  }

  claim @lines.file == (old @lines).file
  claim if succeeds and result is some(row) { row.file == @lines.file }
  claim if succeeds and result is none { (old self).remaining().size == 0 }

  written = try @lines.next_filled()
  (file, line) = (@lines.file, @lines.number)
  if written.size != @header.size { fail malformed(file, line, :wrong_cell_count) }
  cells = @positions.map(at => cell_at(written, at))
  row = Row { file, line, cells, written }
  if row.cells.find_where(cell => cell.is_empty()) is some(at) and at < file.required {
    fail row.mistake("the \"{file.columns[at].name}\" cell is empty")
  }

  row
}

fn cell_at(cells: [Text], at: Int) -> Text {
  if at < cells.size { copy cells[at].trim() } else { "" }
}
