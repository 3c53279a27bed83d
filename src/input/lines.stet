// Decodes a file, and splits it into lines of cells. The csv library is given one line at a time,
// so that a stray quote can't hide the lines below it.
part of input

pub fn decode(file: File, take bytes: List<u8>) -> Text {
  claim succeeds == is_utf8(old bytes)
  claim if succeeds { result == old bytes }

  if bytes.find_invalid_utf8() is some(at) {
    before = bytes[..at].utf8_lossy()
    line = 1 + before.count("\n") + before.count("\r") - before.count("\r\n")
    fail Mistake { file, line, message: "it isn't UTF-8 text. Save the file as UTF-8" }
  }

  bytes.into_text() else panic("no byte is invalid")
}

// What's left of a file's text, and the number of the last line that was read.
type Lines { file: File, rest: Str, number: Int = 0 }

// Returns the cells of the next row that isn't blank.
fn Lines.next_filled(edit self) -> List<Text>? {
  claim if succeeds and result is some(row) {
    filled_rows(old @rest) == [bytes_of(row)] + filled_rows(@rest)
  }

  claim if succeeds and result is none { filled_rows(old @rest).size == 0 }

  while not @rest.is_empty() {
    invariant filled_rows(@rest) == filled_rows(old @rest)

    line = @next_line()
    row = split_cells(line) catch e { fail malformed(@file, @number, e.kind) }
    if not is_blank(row) { return row }
  }

  none
}

// Returns the line without its LF or CR LF.
fn Lines.next_line(edit self) -> Str {
  claim if not (old @rest).is_empty() {
    (old @rest).bytes.line_list() == [result.bytes] + @rest.bytes.line_list()
  }

  @number += 1
  (line, after) = @rest.cut('\n')
  @rest = after else ""
  if after is none { line } else { line.trim_suffix("\r") }
}

// A lone CR can't end a row, but it's a line break, so a quote has to be closed before it.
fn split_cells(line: Str) -> List<Text> {
  claim if succeeds { bytes_of(result) == csv.cells_of(line, ',') }

  (before_cr, after_cr) = line.cut('\r')

  // Unlike `csv.reader`, this doesn't drop a byte-order mark from the start of the line.
  var reader = csv.reader_with_blank_lines(before_cr, ',')
  has_row = reader.next()
  if after_cr is not none { fail csv.ParseError { line: 1, kind: :bare_cr } }
  if has_row { reader.row } else { [""] }
}

fn is_blank(row: [Text]) -> Bool {
  claim result == is_blank_row(bytes_of(row))

  row.all(cell => cell.is_blank())
}

fn malformed(file: File, line: Int, kind: csv.ErrorKind) -> Mistake {
  message: Text = match kind {
    :unclosed_quote => "a quote isn't closed on this line, and a cell can't have several lines"
    else => "{kind.message()}"
  }

  Mistake { file, line, message }
}
