// Builds towns for the tests, by hand or at random.
import random
import ../town { Limits, Road, Town, no_limit }
import ./model { limits_of }

// Builds a town whose junctions are called j0, j1 and so on. A road is (from, to, time).
pub fn town_of(junction_count: Size, roads: [(Int, Int, Int)], spots: [Int]) -> Town {
  Town.new(
    List.filled_by(junction_count, junction => "j{junction}"),
    roads.map(((from, to, time)) => Road { from, to, time: u32(time) }),
    spots.map(spot => Size(spot)),
    Map(),
  )
}

// Returns the town with these limits, one for each of its spots.
pub fn limited(town: Town, limits: [Limits]) -> Town {
  given = List.filled_by(town.spots.size, at => (town.spots[at], limits[at]))
  Town.new(
    town.names,
    town.roads,
    town.spots,
    Map.of_pairs(given.filter(((_, each)) => each != Limits {})),
  )
}

// Returns a town of one-way roads, which may have ties, loops, twin roads, roads that take no time
// and parts that are cut off.
pub fn random_town(seed: u64, max_junctions: Size) -> Town {
  var rng = random.new(seed), roads = List<(Int, Int, Int)>(), spots = List<Int>()
  size = rng.between(1, max_junctions)
  time_limit = if rng.chance(0.5) { 4 } else { 1000 }
  if rng.chance(0.5) {
    for from in 0..size { roads.push((from, (from + 1) % size, rng.below(time_limit))) }
  }

  for _ in 0..rng.below(3 * size) {
    roads.push((rng.below(size), rng.below(size), rng.below(time_limit)))
  }

  for junction in 0..size {
    if rng.chance(0.7) { spots.push(junction) }
  }

  rng.shuffle(edit spots)
  town_of(size, roads, spots)
}

// Which limits a town's spots have.
pub table Kind | has_capacities: Bool | has_fixed: Bool {
  no_limits    | false                | false
  capacities   | true                 | false
  fixed_trucks | false                | true
  both_limits  | true                 | true
}

// A test that calls this runs once for each kind.
pub fn each_random_town(seed: u64, max_junctions: Size) -> Town {
  of_kind(random_town(seed, max_junctions), each(Kind.all), seed)
}

pub fn of_kind(town: Town, kind: Kind, seed: u64) -> Town {
  capped = if kind.has_capacities { with_random_capacities(town, seed) } else { copy town }
  if kind.has_fixed { with_random_fixed(capped, seed) } else { capped }
}

// Returns the town with capacities drawn for its spots. In some towns, every spot has one.
fn with_random_capacities(town: Town, seed: u64) -> Town {
  var rng = random.new(~seed)
  capacities = [0, 1, 1, 1, 1, 2, 3, if rng.chance(0.5) { no_limit } else { 1 }]
  limited(town, town.spots.map(_ => Limits { capacity: capacities[rng.below(capacities.size)] }))
}

// Returns the town with a few trucks fixed, where its capacities allow.
fn with_random_fixed(town: Town, seed: u64) -> Town {
  var rng = random.new(seed ^ 1), limits = town.spots.map(spot => limits_of(town, spot))
  for _ in 0..min(rng.between(1, 3), limits.size) {
    edit each = limits[rng.below(limits.size)]
    each.fixed = min(each.fixed + [1, 1, 1, 2, 3][rng.below(5)], each.capacity)
  }

  limited(town, limits)
}
