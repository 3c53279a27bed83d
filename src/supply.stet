// Finds how many trucks could wait with a route to each junction, however large the fleet is.
part proofs/supply

import ./town { Road, Route, Town, road_is_route, route_to_itself, routes_join }

pub type Supply =
  | nobody
  | one(Size)  // Just this spot has a route, and it only takes one truck.
  | several

fn Supply.joined(self, other: Supply) -> Supply {
  if self == :nobody { other } else if other == :nobody or other == self { self } else { :several }
}

// Whether the spot is open, and has a route to the junction.
pub spec fn supplies(town: Town, spot: Size, junction: Int) -> Bool {
  town.spots.has(spot) and town.capacity(spot) > 0 and town.has_route(spot, junction)
}

pub spec fn is_cut_off(town: Town, junction: Int) -> Bool {
  every spot in town.spots { not supplies(town, spot, junction) }
}

// Whether just one open spot has a route to the junction, and its capacity is 1.
pub spec fn has_one_truck(town: Town, junction: Int) -> Bool {
  any only in town.spots {
    town.capacity(only) == 1
      and every spot in town.spots { supplies(town, spot, junction) == (spot == only) }
  }
}

pub fn of_junctions(town: Town) -> List<Supply> {
  claim result.size == town.names.size
  claim every junction, supply in result {
    (supply is :nobody) == is_cut_off(town, junction)
      and (supply is :one(_)) == has_one_truck(town, junction)
  }

  var found = List.filled(town.names.size, Supply.nobody), pending = copy town.spots
  for at, spot in town.spots {
    invariant includes_own(town, town.spots[..at], found)

    proof route_to_itself(town, spot)
    capacity = town.capacity(spot)
    if capacity > 0 {
      found[spot] = if capacity == 1 { :one(spot) } else { :several }
    }
  }

  // A junction's supply can only grow twice, so each road is followed a few times at most.
  while pending.pop() is some(here) {
    invariant every junction, supply in found { is_available(town, junction, supply) }

    for number in town.forward.out_edges(here) {
      road = town.roads[number]
      if adds_supply(road, found) {
        proof road_passes_on(town, road, found[road.from], found[road.to])
        found[road.to] = found[road.to].joined(found[road.from])
        pending.push(road.to)
      }
    }
  }

  if town.roads.any(road => adds_supply(road, found)) { panic("the network has every road") }

  proof no_spot_is_missed(town, found)
  found
}

fn adds_supply(road: Road, found: [Supply]) -> Bool {
  require road.from < found.size, road.to < found.size

  found[road.to].joined(found[road.from]) != found[road.to]
}
