// Decides whether any placement lets two trucks reach every junction. That takes no search, so the
// answer never depends on a time limit.
//
// An *area* is a set of junctions that can all reach each other, and that no road enters. Only the
// trucks that wait inside an area can reach it, so it needs two of its own. Every other junction
// can be reached from some area, so two trucks in each are also enough.
part proofs/gaps

import ./town { Road, Route, Town, routes_join }

pub type Gap =
  | unreachable(List<Size>)           // No parking spot has a route to these junctions.
  | too_few_trucks(List<List<Size>>)  // Each of these areas needs two trucks.

// Whether the fleet has enough trucks for a placement, and they all wait where parking is allowed.
pub spec fn is_allowed(town: Town, fleet: Int, placement: [Size]) -> Bool {
  placement.size <= fleet and every spot in placement { town.spots.has(spot) }
}

spec fn trucks_reaching(town: Town, placement: [Size], junction: Int) -> Int {
  placement.count(spot => town.has_route(spot, junction))
}

pub spec fn reaches_all_twice(town: Town, placement: [Size]) -> Bool {
  every junction in 0..town.names.size { trucks_reaching(town, placement, junction) >= 2 }
}

// Whether the fleet can be placed so that two trucks reach every junction.
pub spec fn has_placement(town: Town, fleet: Int) -> Bool {
  any placement: List<Size> {
    is_allowed(town, fleet, placement) and reaches_all_twice(town, placement)
  }
}

// Whether all that the report says of a gap is so, and there's no more to list.
pub spec fn Gap.is_true_of(self, town: Town, fleet: Int) -> Bool {
  match self {
    :unreachable(junctions) => junctions.size > 0
      and lists_unreachable(town, junctions)
      and every larger: Int { not has_placement(town, larger) }
    :too_few_trucks(areas) => lists_areas(town, areas)
      and fleet < 2 * areas.size
      and not has_placement(town, 2 * areas.size - 1)
      and has_placement(town, 2 * areas.size)
  }
}

spec fn is_cut_off(town: Town, junction: Int) -> Bool {
  every spot in town.spots { not town.has_route(spot, junction) }
}

// Whether these are junctions of the town, each once and in the order of their file.
spec fn is_in_order(town: Town, junctions: [Size]) -> Bool {
  (every junction in junctions { junction < town.names.size })
    and every at in 1..junctions.size { junctions[at - 1] < junctions[at] }
}

spec fn lists_unreachable(town: Town, junctions: [Size]) -> Bool {
  is_in_order(town, junctions) and every junction in 0..town.names.size {
    junctions.has(junction) == is_cut_off(town, junction)
  }
}

spec fn is_area(town: Town, area: [Size]) -> Bool {
  area.size > 0
    and is_in_order(town, area)
    and (every member in area {
      town.has_route(member, area[0]) and town.has_route(area[0], member)
    })
    and every road in town.roads {
      if area.has(road.to) { area.has(road.from) }
    }
}

// Whether these are areas, no two share a junction, and every junction can be reached from one of
// them, so that the town has no other.
spec fn lists_areas(town: Town, areas: [List<Size>]) -> Bool {
  (every area in areas { is_area(town, area) })
    and are_apart(areas)
    and every junction in 0..town.names.size {
      any area in areas { town.has_route(area[0], junction) }
    }
}

spec fn are_apart(areas: [List<Size>]) -> Bool {
  every one, area in areas {
    every other in 0..areas.size {
      every member in area { one == other or not areas[other].has(member) }
    }
  }
}

// Returns a placement with the fewest trucks that reach every junction twice, or fails with the
// reason why the fleet has no such placement.
pub fn smallest_placement(town: Town, fleet: Int) -> List<Size> {
  claim succeeds == has_placement(town, fleet)
  claim if succeeds {
    is_allowed(town, fleet, result) and reaches_all_twice(town, result)
  }

  claim if fails gap { gap.is_true_of(town, fleet) }

  unreachable = unreachable_junctions(town)
  if not unreachable.is_empty() {
    proof no_fleet_reaches(town, unreachable[0])
    fail Gap.unreachable(unreachable)
  }

  all_areas = areas(town)
  check_areas(town, all_areas)
  placement = two_in_each(town, all_areas)
  proof areas_need_two_each(town, all_areas)
  if fleet < placement.size { fail Gap.too_few_trucks(all_areas) }
  placement
}

fn unreachable_junctions(town: Town) -> List<Size> {
  claim lists_unreachable(town, result)

  var unreachable = List<Size>()

  // allow(slow-guard): it passes over the spots once in a run.
  for junction, is_reached in town.reached(:forward, town.spots) {
    invariant is_in_order(town, unreachable) and every each in unreachable { each < junction }
    invariant every each in 0..junction { unreachable.has(each) == is_cut_off(town, each) }

    if not is_reached { unreachable.push(junction) }
  }

  unreachable
}

// Returns the junctions of each area. Both are in the order of the junctions' file.
fn areas(town: Town) -> List<List<Size>> {
  components = town.forward.graph.strongly_connected_components()
  labels = components.labels
  var is_entered = List.filled(components.count, false)
  for road in town.roads {
    if labels[road.from] != labels[road.to] { is_entered[labels[road.to]] = true }
  }

  var members = Map<u32, List<Size>>()
  for junction, label in labels {
    if not is_entered[label] { members.get_or_insert(label, []).push(junction) }
  }

  members.values()
}

// The areas rest on a library's components, which aren't proved. This panics unless they're right.
fn check_areas(town: Town, areas: [List<Size>]) {
  claim lists_areas(town, areas)

  homes = homes_of(town, areas) else panic("the areas are in order, and don't overlap")
  if town.roads.any(road => homes[road.to] is not none and homes[road.from] != homes[road.to]) {
    panic("no road enters an area")
  }

  heads = areas.map(area => area[0])
  is_downstream = town.reached(:forward, heads)
  is_upstream = town.reached(:backward, heads)
  for junction, home in homes {
    invariant every earlier in 0..junction {
      is_downstream[earlier] and (homes[earlier] is none or is_upstream[earlier])
    }

    if not is_downstream[junction] or (home is not none and not is_upstream[junction]) {
      panic("some area reaches each junction")
    }
  }

  prove every at, area in areas { is_area(town, area) } by {
    prove every member in area {
      any other in areas { town.has_route(member, other[0]) }
    }

    heads_are_own(town, areas, at)
  }
}

// Returns the position of each junction's area, if it has one.
fn homes_of(town: Town, areas: [List<Size>]) -> List<Size?>? {
  claim if result is some(homes) {
    homes.size == town.names.size
      and (every area in areas { area.size > 0 and is_in_order(town, area) })
      and has_homes(homes, areas, areas.size)
  }

  var homes = List<Size?>.filled(town.names.size, none)
  for number, area in areas {
    if area.is_empty() { return none }
    spec before = homes
    for at, member in area {
      invariant every junction, home in homes {
        if area[..at].has(junction) {
          home == number and before[junction] is none
        } else {
          home == before[junction]
        }
      }

      if member >= homes.size or homes[member] is not none { return none }
      if at > 0 and area[at - 1] >= member { return none }
      homes[member] = number
    }
  }

  homes
}

fn two_in_each(town: Town, areas: [List<Size>]) -> List<Size> {
  proved require lists_areas(town, areas)
  claim result.size == 2 * areas.size and every spot in result { town.spots.has(spot) }
  claim reaches_all_twice(town, result)

  spots = Set.of(town.spots)
  var placement = List<Size>()
  for number, area in areas {
    invariant placement.size == 2 * number and every spot in placement { town.spots.has(spot) }

    // Each area so far has its pair of trucks.
    invariant every at in 0..number {
      areas[at].has(placement[2 * at]) and areas[at].has(placement[2 * at + 1])
    }

    spot = area.first_where(junction => spots.has(junction))
      else panic("an area that a spot reaches has that spot in it")
    placement.extend([spot, spot])
  }

  proof two_each_are_enough(town, areas, placement)
  placement
}
