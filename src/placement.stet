// Which placements are allowed. A placement is a list with the junction at which each truck waits.
import ./town { Town }

// Whether the trucks all wait where parking is allowed, and no spot has more than its capacity.
pub spec fn keeps_limits(town: Town, placement: [Size]) -> Bool {
  (every spot in placement { town.spots.has(spot) })
    and every spot in town.spots { placement.count_of(spot) <= town.capacity(spot) }
}

pub spec fn is_allowed(town: Town, fleet: Int, placement: [Size]) -> Bool {
  placement.size <= fleet and keeps_limits(town, placement)
}

// A placement, and how many of its trucks are at each spot.
pub type Tally { pub readonly placement: List<Size>, counts: Map<Size, Int> }
  claim every spot: Size { (@counts.get(spot) else 0) == @placement.count_of(spot) }

pub fn Tally.of(placement: [Size]) -> Tally {
  claim result.placement == placement

  var tally = Tally { placement: [], counts: Map() }
  for spot in placement { tally.add(spot) }

  tally
}

pub fn Tally.at(self, spot: Size) -> Int {
  claim result == @placement.count_of(spot)

  @counts.get(spot) else 0
}

pub fn Tally.add(edit self, spot: Size) {
  claim @placement == old @placement + [spot]

  @counts.increment(spot)
  @placement.push(spot)
}
