// Why one more row of parking.csv leaves the earlier rows' spots and limits as they were, and why
// none of its cells is ignored.
part of input

proof fn one_more_spot(
  old_spots: [Size],
  old_limits: Map<Size, Limits>,
  spots: [Size],
  limits: Map<Size, Limits>,
  names: [Text],
  rows: [List<List<u8>>],
  row: List<List<u8>>,
  spot: Size,
) {
  require are_spots(old_spots, old_limits, names, rows)
  require spots == if old_spots.has(spot) { old_spots } else { old_spots + [spot] }
  require every each, _ in limits { spots.has(each) }
  require every each in old_spots { limits.get(each) == old_limits.get(each) }
  require is_spot_in_row(spot, limits.get(spot) else Limits {}, names, row)
  claim are_spots(spots, limits, names, rows + [row])
}

proof fn allowed_header_is_read(header: [List<u8>], at: Int) {
  require are_names_distinct(header), 0 <= at < header.size
  require is_parking_header(header[at].trim().lower_ascii())
  claim header[at].trim().size == 0 or is_read_or_note(header, at)
}

// Whether each column is read, is a note's or has no header.
spec fn accounts_for(header: [List<u8>]) -> Bool {
  opaque

  every at, cell in header { cell.trim().size == 0 or is_read_or_note(header, at) }
}

spec fn is_read_in_full(header: [List<u8>], row: [List<u8>]) -> Bool {
  opaque

  every at, cell in row { cell.trim().size == 0 or is_read_or_note(header, at) }
}

spec fn are_read_in_full(header: [List<u8>], rows: [List<List<u8>>]) -> Bool {
  opaque

  every row in rows { is_read_in_full(header, row) }
}

proof fn full_rows_ignore_nothing(text: [u8], header: List<List<u8>>, rows: [List<List<u8>>]) {
  require filled_rows(csv.without_bom(text, true)) == [header] + rows
  claim if are_read_in_full(header, rows) { ignores_only_notes(text) }
}
