// Why one more row of parking.csv leaves the earlier rows' spots and limits as they were.
part of input

proof fn one_more_spot(
  old_spots: [Size],
  old_limits: Map<Size, Limits>,
  spots: [Size],
  limits: Map<Size, Limits>,
  names: [Text],
  rows: [List<List<u8>>],
  row: List<List<u8>>,
  spot: Size,
) {
  require are_spots(old_spots, old_limits, names, rows)
  require spots == if old_spots.has(spot) { old_spots } else { old_spots + [spot] }
  require every each, _ in limits { spots.has(each) }
  require every each in old_spots { limits.get(each) == old_limits.get(each) }
  require is_spot(spot, limits.get(spot) else Limits {}, names, row)
  claim are_spots(spots, limits, names, rows + [row])
}
