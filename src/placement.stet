// Which placements are allowed. A placement is a list with the junction at which each truck waits.
part proofs/placement

import ./town { Town }

// Whether the trucks all wait where parking is allowed, and no spot has more than its capacity, or
// fewer than are fixed there.
pub spec fn keeps_limits(town: Town, placement: [Size]) -> Bool {
  (every spot in placement { town.spots.has(spot) }) and every spot in town.spots {
    town.fixed_at(spot) <= placement.count_of(spot) <= town.capacity(spot)
  }
}

// The code and the claims share `capacity` and `fixed_at`, so this says it again without them.
claim every town: Town {
  every trucks: List<Size> {
    keeps_limits(town, trucks)
      == ((every spot in trucks { town.spots.has(spot) }) and every spot, given in town.limits {
        given.fixed <= trucks.count_of(spot) <= given.capacity
      })
  }
}

pub spec fn is_allowed(town: Town, fleet: Int, placement: [Size]) -> Bool {
  placement.size <= fleet and keeps_limits(town, placement)
}

// Whether these are the fixed trucks, and no others.
pub spec fn are_fixed(town: Town, trucks: [Size]) -> Bool {
  (every spot in trucks { town.spots.has(spot) })
    and every spot in town.spots { trucks.count_of(spot) == town.fixed_at(spot) }
}

pub fn fixed_trucks(town: Town) -> List<Size> {
  claim are_fixed(town, result) and result.size == town.fixed_count()

  var trucks = List<Size>()
  for done, spot in town.spots {
    invariant every each in trucks { town.spots[..done].has(each) }
    invariant every each in town.spots[..done] { trucks.count_of(each) == town.fixed_at(each) }
    invariant trucks.size == town.spots[..done].sum(each => Int(town.fixed_at(each)))

    trucks.grow_by(town.fixed_at(spot), spot)
  }

  trucks
}

// A placement, and how many of its trucks are at each spot.
pub type Tally { pub readonly placement: List<Size>, counts: Map<Size, Int> }
  claim every spot: Size { (@counts.get(spot) else 0) == @placement.count_of(spot) }

pub fn Tally.of(placement: [Size]) -> Tally {
  claim result.placement == placement

  var tally = Tally { placement: [], counts: Map() }
  for spot in placement { tally.add(spot) }

  tally
}

pub fn Tally.at(self, spot: Size) -> Int {
  claim result == @placement.count_of(spot)

  @counts.get(spot) else 0
}

pub fn Tally.add(edit self, spot: Size) {
  claim @placement == old @placement + [spot]

  @counts.increment(spot)
  @placement.push(spot)
}
