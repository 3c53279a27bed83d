// Decides whether any placement lets two trucks reach every junction. That takes no search, so the
// answer never depends on a time limit.
//
// An *area* is a set of junctions that can all reach each other, and that no road enters. Only the
// trucks that wait inside an area can reach it, so it needs two of its own. Every other junction
// can be reached from some area, so two trucks in each are also enough. Fixed trucks count toward
// those two if they're inside, and otherwise come on top.
part proofs/gaps

import ./placement {
  Tally, are_fixed, counts_add_up, fixed_are_included, fixed_trucks, is_allowed, keeps_limits,
  others, trucks_inside,
}
import ./supply { Supply, has_one_truck, is_cut_off }
import ./town { Road, Route, Town, routes_join }

pub type Gap =
  | too_little_room(Shortages)
  | too_few_trucks(fewest: Int, areas: List<List<Size>>)  // Each area needs two trucks.

// The junctions that no fleet could reach twice.
pub data Shortages {
  unreachable: List<Size>,  // No open spot has a route to these.
  one_truck: List<Size>,    // Only one truck can wait with a route to these.
}

spec fn trucks_reaching(town: Town, placement: [Size], junction: Int) -> Int {
  placement.count(spot => town.has_route(spot, junction))
}

pub spec fn reaches_all_twice(town: Town, placement: [Size]) -> Bool {
  every junction in 0..town.names.size { trucks_reaching(town, placement, junction) >= 2 }
}

// Whether the fleet can be placed so that two trucks reach every junction.
pub spec fn has_placement(town: Town, fleet: Int) -> Bool {
  any placement: List<Size> {
    is_allowed(town, fleet, placement) and reaches_all_twice(town, placement)
  }
}

// Whether all that the report says of a gap is so, and there's no more to list.
pub spec fn Gap.is_true_of(self, town: Town, fleet: Int) -> Bool {
  match self {
    :too_little_room(lists) => lists.unreachable.size + lists.one_truck.size > 0
      and lists_shortages(town, lists)
      and every larger: Int { not has_placement(town, larger) }
    :too_few_trucks(fewest, areas) => lists_areas(town, areas)
      and fewest == town.fixed_count() + shortfall(town, areas)
      and fleet < fewest
      and not has_placement(town, fewest - 1)
      and has_placement(town, fewest)
  }
}

// How many trucks the area needs besides its fixed ones.
spec fn lacking(town: Town, area: [Size]) -> Int {
  max(2 - area.sum(junction => Int(town.fixed_at(junction))), 0)
}

spec fn shortfall(town: Town, areas: [List<Size>]) -> Int { areas.sum(area => lacking(town, area)) }

// Whether these are junctions of the town, each once and in the order of their file.
spec fn is_in_order(town: Town, junctions: [Size]) -> Bool {
  (every junction in junctions { junction < town.names.size })
    and every at in 1..junctions.size { junctions[at - 1] < junctions[at] }
}

spec fn lists_shortages(town: Town, lists: Shortages) -> Bool {
  is_in_order(town, lists.unreachable)
    and is_in_order(town, lists.one_truck)
    and every junction in 0..town.names.size {
      lists.unreachable.has(junction) == is_cut_off(town, junction)
        and lists.one_truck.has(junction) == has_one_truck(town, junction)
    }
}

spec fn is_area(town: Town, area: [Size]) -> Bool {
  area.size > 0
    and is_in_order(town, area)
    and (every member in area {
      town.has_route(member, area[0]) and town.has_route(area[0], member)
    })
    and every road in town.roads {
      if area.has(road.to) { area.has(road.from) }
    }
}

// Whether these are areas, no two share a junction, and every junction can be reached from one of
// them, so that the town has no other.
spec fn lists_areas(town: Town, areas: [List<Size>]) -> Bool {
  (every area in areas { is_area(town, area) })
    and are_apart(areas)
    and every junction in 0..town.names.size {
      any area in areas { town.has_route(area[0], junction) }
    }
}

spec fn are_apart(areas: [List<Size>]) -> Bool {
  every one, area in areas {
    every other in 0..areas.size {
      every member in area { one == other or not areas[other].has(member) }
    }
  }
}

// Returns a placement with the fewest trucks that reach every junction twice, or fails with the
// reason why the fleet has no such placement.
pub fn smallest_placement(town: Town, fleet: Int) -> List<Size> {
  claim succeeds == has_placement(town, fleet)
  claim if succeeds {
    is_allowed(town, fleet, result) and reaches_all_twice(town, result)
  }

  claim if fails gap { gap.is_true_of(town, fleet) }

  lists = shortages(town)
  if (lists.unreachable.first() else lists.one_truck.first()) is some(junction) {
    proof no_fleet_reaches(town, junction)
    fail Gap.too_little_room(lists)
  }

  all_areas = areas(town)
  check_areas(town, all_areas)
  fixed = fixed_trucks(town)
  smallest = two_in_each(town, all_areas, fixed)
  proof areas_need_two_each(town, all_areas, fixed)
  if fleet < smallest.size { fail Gap.too_few_trucks(smallest.size, all_areas) }
  smallest
}

fn shortages(town: Town) -> Shortages {
  claim lists_shortages(town, result)

  found = supply.of_junctions(town)
  Shortages {
    unreachable: junctions_where(town, found, each => each is :nobody),
    one_truck: junctions_where(town, found, each => each is :one(_)),
  }
}

fn junctions_where(town: Town, found: [Supply], is_wanted: fn(Supply) -> Bool) -> List<Size> {
  require found.size == town.names.size
  claim is_in_order(town, result)
  claim every junction, each in found { result.has(junction) == is_wanted(each) }

  var junctions = List<Size>()
  for junction, each in found {
    if is_wanted(each) { junctions.push(junction) }
  }

  junctions
}

// Returns the junctions of each area. Both are in the order of the junctions' file.
fn areas(town: Town) -> List<List<Size>> {
  components = town.forward.graph.strongly_connected_components()
  labels = components.labels
  var is_entered = List.filled(components.count, false)
  for road in town.roads {
    if labels[road.from] != labels[road.to] { is_entered[labels[road.to]] = true }
  }

  var members = Map<u32, List<Size>>()
  for junction, label in labels {
    if not is_entered[label] { members.get_or_insert(label, []).push(junction) }
  }

  members.values()
}

// The areas rest on a library's components, which aren't proved. This panics unless they're right.
fn check_areas(town: Town, areas: [List<Size>]) {
  claim lists_areas(town, areas)

  homes = homes_of(town, areas) else panic("the areas are in order, and don't overlap")
  if town.roads.any(road => homes[road.to] is not none and homes[road.from] != homes[road.to]) {
    panic("no road enters an area")
  }

  heads = areas.map(area => area[0])
  is_downstream = town.reached(:forward, heads)
  is_upstream = town.reached(:backward, heads)
  for junction, home in homes {
    invariant every earlier in 0..junction {
      is_downstream[earlier] and (homes[earlier] is none or is_upstream[earlier])
    }

    if not is_downstream[junction] or (home is not none and not is_upstream[junction]) {
      panic("some area reaches each junction")
    }
  }

  prove every at, area in areas { is_area(town, area) } by {
    prove every member in area {
      any other in areas { town.has_route(member, other[0]) }
    }

    heads_are_own(town, areas, at)
  }
}

// Returns the position of each junction's area, if it has one.
fn homes_of(town: Town, areas: [List<Size>]) -> List<Size?>? {
  claim if result is some(homes) {
    homes.size == town.names.size
      and (every area in areas { area.size > 0 and is_in_order(town, area) })
      and has_homes(homes, areas, areas.size)
  }

  var homes = List<Size?>.filled(town.names.size, none)
  for number, area in areas {
    if area.is_empty() { return none }
    spec before = homes
    for at, member in area {
      invariant every junction, home in homes {
        if area[..at].has(junction) {
          home == number and before[junction] is none
        } else {
          home == before[junction]
        }
      }

      if member >= homes.size or homes[member] is not none { return none }
      if at > 0 and area[at - 1] >= member { return none }
      homes[member] = number
    }
  }

  homes
}

// Returns the fixed trucks, and as many more as it takes to have two in each area.
fn two_in_each(town: Town, areas: [List<Size>], fixed: [Size]) -> List<Size> {
  proved require lists_areas(town, areas), are_fixed(town, fixed)
  claim result.size == fixed.size + shortfall(town, areas) and keeps_limits(town, result)
  claim reaches_all_twice(town, result)

  spots = Set.of(town.spots)
  var tally = Tally.of(fixed)
  for number, area in areas {
    invariant tally.placement.size == fixed.size + shortfall(town, areas[..number])
    invariant keeps_limits(town, tally.placement)
    invariant every at in 0..number { trucks_inside(areas[at], tally.placement) >= 2 }

    top_up(edit tally, town, spots, area)
  }

  proof two_each_are_enough(town, areas, tally.placement)
  tally.placement
}

fn top_up(edit tally: Tally, town: Town, spots: Set<Size>, area: [Size]) {
  proved require is_in_order(town, area), keeps_limits(town, tally.placement)
  proved require every spot in spots { town.spots.has(spot) }
  claim keeps_limits(town, tally.placement) and trucks_inside(area, tally.placement) >= 2
  claim tally.placement.size == (old tally.placement).size + lacking(town, area)
  claim (old tally.placement).is_prefix_of(tally.placement)

  proof fixed_are_inside(town, area, tally.placement)
  held = area.sum(junction => Int(town.fixed_at(junction)))
  for count in min(held, 2)..2 {
    invariant keeps_limits(town, tally.placement) and trucks_inside(area, tally.placement) >= count
    invariant tally.placement.size == (old tally.placement).size + count - min(held, 2)
    invariant (old tally.placement).is_prefix_of(tally.placement)

    spot = area.first_where(each => spots.has(each) and tally.at(each) < town.capacity(each))
      else panic("the spots that reach an area are in it, and have room for two")
    tally.add(spot)
  }
}
