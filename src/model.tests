// Towns for the tests, and a slow, obvious reading of the spec to compare the program with.
import random
import ./town { Road, Town, no_route }

// Builds a town whose junctions are called j0, j1 and so on. A road is (from, to, time).
pub fn town_of(junction_count: Size, roads: [(Int, Int, Int)], spots: [Int]) -> Town {
  Town.new(
    List.filled_by(junction_count, junction => "j{junction}"),
    roads.map(((from, to, time)) => Road { from, to, time: u32(time) }),
    spots.map(spot => Size(spot)),
  )
}

// Returns a town of one-way roads, which may have ties, loops, twin roads, roads that take no time
// and parts that are cut off.
pub fn random_town(seed: u64, max_junctions: Size) -> Town {
  var rng = random.new(seed), roads = List<(Int, Int, Int)>(), spots = List<Int>()
  size = rng.between(1, max_junctions)
  time_limit = if rng.chance(0.5) { 4 } else { 1000 }
  if rng.chance(0.5) {
    for from in 0..size { roads.push((from, (from + 1) % size, rng.below(time_limit))) }
  }

  for _ in 0..rng.below(3 * size) {
    roads.push((rng.below(size), rng.below(size), rng.below(time_limit)))
  }

  for junction in 0..size {
    if rng.chance(0.7) { spots.push(junction) }
  }

  rng.shuffle(edit spots)
  town_of(size, roads, spots)
}

// Returns the time from each junction to each, as `times[from][to]`.
pub fn all_times(town: Town) -> List<List<Int>> {
  size = town.names.size
  List.filled_by(size, start => {
    var times = List.filled(size, no_route)
    times[start] = 0
    for _ in 0..size {
      for road in town.roads {
        if times[road.from] == no_route { continue }
        times[road.to] = min(times[road.to], times[road.from] + road.time)
      }
    }

    times
  })
}

// Returns how long the quickest truck other than `busy` takes to reach the junction.
pub fn response_time(times: [List<Int>], placement: [Size], junction: Int, busy: Int) -> Int {
  var quickest = no_route
  for truck, spot in placement {
    if truck != busy { quickest = min(quickest, times[spot][junction]) }
  }

  quickest
}

// Tries every junction with every busy truck.
pub fn worst_time(times: [List<Int>], placement: [Size]) -> Int {
  if placement.is_empty() { return no_route }
  var worst = 0
  for junction in 0..times.size {
    for busy in 0..placement.size {
      worst = max(worst, response_time(times, placement, junction, busy))
    }
  }

  worst
}

// Returns the lowest worst time of all the placements of exactly `fleet` trucks, by trying each.
// It's `no_route` if every one of them leaves a junction out.
pub fn best_time(town: Town, fleet: Int) -> Int {
  best_with(all_times(town), town.spots, [], fleet)
}

fn best_with(times: [List<Int>], spots: [Size], placed: [Size], left: Int) -> Int {
  if left == 0 { return worst_time(times, placed) }
  var best = no_route
  for at, spot in spots {
    best = min(best, best_with(times, spots[at..], placed + [spot], left - 1))
  }

  best
}

// Returns the junctions that no parking spot has a route to.
pub fn cut_off_junctions(town: Town) -> List<Size> {
  times = all_times(town)
  junctions(town).filter(junction => town.spots.all(spot => times[spot][junction] == no_route))
}

// Returns each group of junctions that can reach each other, and that no other junction can reach.
pub fn closed_areas(town: Town) -> List<List<Size>> {
  times = all_times(town)
  var areas = List<List<Size>>()
  for junction in junctions(town) {
    upstream = junctions(town).filter(other => times[other][junction] != no_route)
    if upstream.all(other => times[junction][other] != no_route) { areas.push_unique(upstream) }
  }

  areas
}

// Returns the smallest fleet that has a placement, by trying each. No junction may be cut off.
pub fn fewest_trucks(town: Town) -> Int {
  var fleet = 0
  while best_time(town, fleet) == no_route { fleet += 1 }
  fleet
}

fn junctions(town: Town) -> List<Size> {
  List.filled_by(town.names.size, junction => Size(junction))
}
