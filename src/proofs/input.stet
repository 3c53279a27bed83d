// Why one more row of parking.csv leaves the earlier rows' spots and limits as they were, and why
// none of its cells is ignored.
part of input

proof fn one_more_spot(
  old_spots: [Size],
  old_limits: Map<Size, Limits>,
  spots: [Size],
  limits: Map<Size, Limits>,
  names: [Text],
  rows: [List<List<u8>>],
  row: List<List<u8>>,
  spot: Size,
) {
  require are_spots(old_spots, old_limits, names, rows)
  require spots == if old_spots.has(spot) { old_spots } else { old_spots + [spot] }
  require every each, _ in limits { spots.has(each) }
  require every each in old_spots { limits.get(each) == old_limits.get(each) }
  require is_spot_in_row(spot, limits.get(spot) else Limits {}, names, row)
  claim are_spots(spots, limits, names, rows + [row])
}

spec fn are_names_distinct(header: [List<u8>]) -> Bool {
  opaque

  every i, cell in header {
    cell.trim().lower_ascii().size == 0
      or every j in 0..i { header[j].trim().lower_ascii() != cell.trim().lower_ascii() }
  }
}

proof fn allowed_header_is_read(header: [List<u8>], at: Int) {
  require are_names_distinct(header), 0 <= at < header.size
  require is_parking_header(header[at].trim().lower_ascii())
  claim header[at].trim().size == 0 or is_read_or_note(header, at)
}

spec fn accounts_for(header: [List<u8>], unnamed: [Size]) -> Bool {
  opaque

  every at in 0..header.size {
    unnamed.any(each => each == at) or is_read_or_note(header, at)
  }
}

spec fn leaves_empty(row: [List<u8>], unnamed: [Size]) -> Bool {
  opaque

  every at in unnamed { at >= row.size or row[at].trim().size == 0 }
}

spec fn all_fit(rows: [List<List<u8>>], width: Int, unnamed: [Size]) -> Bool {
  opaque

  every row in rows { row.size == width and leaves_empty(row, unnamed) }
}

proof fn fitting_rows_are_read(
  text: [u8],
  header: List<List<u8>>,
  rows: [List<List<u8>>],
  unnamed: [Size],
) {
  require filled_rows(csv.without_bom(text, true)) == [header] + rows
  claim if accounts_for(header, unnamed) and all_fit(rows, header.size, unnamed) {
    ignores_only_notes(text)
  }
}
