// Why every allowed placement is the fixed trucks, and some others.
part of placement

pub spec fn trucks_inside(area: [Size], placement: [Size]) -> Int {
  placement.count(spot => area.has(spot))
}

pub proof fn counts_add_up(area: [Size], placement: [Size]) {
  require area.all_distinct(junction => junction)
  claim trucks_inside(area, placement) == area.sum(junction => placement.count_of(junction))

  if area.last() is some(last) { counts_add_up(area[..area.size - 1], placement) }
}

// The trucks that are left when one is taken away for each of `taken`.
pub spec fn others(placement: [Size], taken: [Size]) -> [Size] {
  last = taken.last() else return placement
  rest = others(placement, taken[..taken.size - 1])
  at = rest.find_where(spot => spot == last) else return rest
  rest.without(at)
}

proof fn others_are_the_rest(placement: [Size], taken: [Size]) {
  require every spot in taken { taken.count_of(spot) <= placement.count_of(spot) }
  claim is_permutation(placement, taken + others(placement, taken))

  if taken.size > 0 { others_are_the_rest(placement, taken[..taken.size - 1]) }
}

pub proof fn fixed_are_included(town: Town, fixed: [Size], placement: [Size]) {
  require are_fixed(town, fixed), keeps_limits(town, placement)
  claim is_permutation(placement, fixed + others(placement, fixed))

  others_are_the_rest(placement, fixed)
}
