// A slow, obvious reading of the spec to compare the program with.
import ../town { Limits, Town, no_route }

pub fn fixed_of(town: Town) -> List<Size> {
  town.spots.flat_map(spot => List.filled(limits_of(town, spot).fixed, spot))
}

pub fn limits_of(town: Town, spot: Size) -> Limits { town.limits.get(spot) else Limits {} }

pub fn has_room(town: Town, placement: [Size], spot: Size) -> Bool {
  placement.count(other => other == spot) < limits_of(town, spot).capacity
}

// Checks that a placement keeps to the limits, and has as many of the fleet as a plan should.
pub fn expect_placed(town: Town, fleet: Int, placement: [Size]) {
  expect placement.size <= fleet and placement.all(spot => town.spots.has(spot))
  for spot in town.spots {
    count = placement.count(other => other == spot)
    limits = limits_of(town, spot)
    expect limits.fixed <= count <= limits.capacity and count <= max(limits.fixed, 2)
    expect placement.size == fleet or count >= 2 or not has_room(town, placement, spot)
  }
}

// Returns the time from each junction to each, as `times[from][to]`.
pub fn all_times(town: Town) -> List<List<Int>> {
  size = town.names.size
  List.filled_by(size, start => {
    var times = List.filled(size, no_route)
    times[start] = 0
    for _ in 0..size {
      for road in town.roads {
        if times[road.from] == no_route { continue }
        times[road.to] = min(times[road.to], times[road.from] + road.time)
      }
    }

    times
  })
}

// Returns how long the quickest truck other than `busy` takes to reach the junction.
pub fn response_time(times: [List<Int>], placement: [Size], junction: Int, busy: Int) -> Int {
  var quickest = no_route
  for truck, spot in placement {
    if truck != busy { quickest = min(quickest, times[spot][junction]) }
  }

  quickest
}

// Tries every junction with every busy truck.
pub fn worst_time(times: [List<Int>], placement: [Size]) -> Int {
  if placement.is_empty() { return no_route }
  var worst = 0
  for junction in 0..times.size {
    for busy in 0..placement.size {
      worst = max(worst, response_time(times, placement, junction, busy))
    }
  }

  worst
}

// Returns the lowest worst time of all the placements of `fleet` trucks, or of as many as fit, by
// trying each. It's `no_route` if every one of them leaves a junction out.
pub fn best_time(town: Town, fleet: Int) -> Int {
  fixed = fixed_of(town)
  if fleet < fixed.size { return no_route }
  best_with(town, all_times(town), town.spots, fixed, fleet - fixed.size)
}

fn best_with(town: Town, times: [List<Int>], spots: [Size], placed: [Size], left: Int) -> Int {
  if left == 0 or not spots.any(spot => has_room(town, placed, spot)) {
    return worst_time(times, placed)
  }

  var best = no_route
  for at, spot in spots {
    if not has_room(town, placed, spot) { continue }
    best = min(best, best_with(town, times, spots[at..], placed + [spot], left - 1))
  }

  best
}

// Returns the junctions for which the spots with a route have room for just `trucks`, in all.
pub fn junctions_with_room_for(town: Town, trucks: Int) -> List<Size> {
  times = all_times(town)
  junctions(town).filter(junction => {
    upstream = town.spots.filter(spot => times[spot][junction] != no_route)
    upstream.sum(spot => i128(limits_of(town, spot).capacity)) == trucks
  })
}

// Returns each group of junctions that can reach each other, and that no other junction can reach.
pub fn areas_of(town: Town) -> List<List<Size>> {
  times = all_times(town)
  var areas = List<List<Size>>()
  for junction in junctions(town) {
    upstream = junctions(town).filter(other => times[other][junction] != no_route)
    if upstream.all(other => times[junction][other] != no_route) { areas.push_unique(upstream) }
  }

  areas
}

// Returns the smallest fleet that has a placement, by trying each. There has to be one.
pub fn fewest_trucks(town: Town) -> Int {
  var fleet = 0
  while best_time(town, fleet) == no_route { fleet += 1 }
  fleet
}

fn junctions(town: Town) -> List<Size> {
  List.filled_by(town.names.size, junction => Size(junction))
}
