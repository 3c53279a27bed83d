// Decides whether any placement lets two trucks reach every junction. That takes no search, so the
// answer never depends on a time limit.
//
// An *area* is a set of junctions that can all reach each other, and that no road enters. Only the
// trucks that wait inside an area can reach it, so it needs two of its own. Every other junction
// can be reached from some area, so two trucks in each are also enough.
import ./town { Town }

pub type Gap =
  | unreachable(List<Size>)           // No parking spot has a route to these junctions.
  | too_few_trucks(List<List<Size>>)  // Each of these areas needs two trucks.

spec fn is_cut_off(town: Town, junction: Int) -> Bool {
  every spot in town.spots { not town.has_route(spot, junction) }
}

spec fn is_ascending(junctions: [Size]) -> Bool {
  every at in 1..junctions.size { junctions[at - 1] < junctions[at] }
}

spec fn lists_unreachable(town: Town, junctions: [Size]) -> Bool {
  is_ascending(junctions)
    and (every junction in junctions { junction < town.names.size })
    and every junction in 0..town.names.size {
      junctions.has(junction) == is_cut_off(town, junction)
    }
}

// Returns the junctions that no parking spot has a route to, in the order of their file.
fn unreachable_junctions(town: Town) -> List<Size> {
  claim lists_unreachable(town, result)

  var unreachable = List<Size>()

  // allow(slow-guard): it passes over the spots once in a run.
  for junction, is_reached in town.reached(:forward, town.spots) {
    invariant is_ascending(unreachable) and every each in unreachable { each < junction }
    invariant every each in 0..junction { unreachable.has(each) == is_cut_off(town, each) }

    if not is_reached { unreachable.push(junction) }
  }

  unreachable
}

// Returns the junctions of each area. Both are in the order of the junctions' file.
fn areas(town: Town) -> List<List<Size>> {
  components = town.forward.graph.strongly_connected_components()
  labels = components.labels
  var is_entered = List.filled(components.count, false)
  for road in town.roads {
    if labels[road.from] != labels[road.to] { is_entered[labels[road.to]] = true }
  }

  var members = Map<u32, List<Size>>()
  for junction, label in labels {
    if not is_entered[label] { members.get_or_insert(label, []).push(junction) }
  }

  members.values()
}

// Returns a placement with the fewest trucks that reach every junction twice, or fails with the
// reason why the fleet has no such placement.
pub fn smallest_placement(town: Town, fleet: Int) -> List<Size> {
  claim if succeeds {
    result.size <= fleet and every spot in result { town.spots.has(spot) }
  }

  claim (fails Gap.unreachable(_))
    == any junction in 0..town.names.size { is_cut_off(town, junction) }
  claim if fails Gap.unreachable(junctions) { lists_unreachable(town, junctions) }

  unreachable = unreachable_junctions(town)
  if not unreachable.is_empty() { fail Gap.unreachable(unreachable) }
  all_areas = areas(town)
  if fleet < 2 * all_areas.size { fail Gap.too_few_trucks(all_areas) }

  spots = Set.of(town.spots)
  var placement = List<Size>()
  for area in all_areas {
    spot = area.first_where(junction => spots.has(junction))
      else panic("an area that a spot reaches has that spot in it")
    placement.extend([spot, spot])
  }

  placement
}
