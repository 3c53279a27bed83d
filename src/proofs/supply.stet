// Why a supply that no road can add to is the whole supply.
part of supply

// Whether the two spots, which may be one and the same, can hold two trucks for the junction.
spec fn supply_two(town: Town, one: Size, other: Size, junction: Int) -> Bool {
  supplies(town, one, junction)
    and supplies(town, other, junction)
    and (one != other or town.capacity(one) > 1)
}

// Whether the junction has at least this supply.
spec fn is_available(town: Town, junction: Int, supply: Supply) -> Bool {
  match supply {
    :nobody => true
    :one(spot) => supplies(town, spot, junction) and town.capacity(spot) == 1
    :several => any one in town.spots {
      any other in town.spots { supply_two(town, one, other, junction) }
    }
  }
}

spec fn includes(supply: Supply, spot: Size) -> Bool {
  supply is :several or (supply is :one(only) and only == spot)
}

// Whether each of these spots that's open is part of its own junction's supply.
spec fn includes_own(town: Town, spots: [Size], found: [Supply]) -> Bool {
  every spot in spots {
    spot < found.size and (town.capacity(spot) == 0 or includes(found[spot], spot))
  }
}

proof fn road_passes_on(town: Town, road: Road, from: Supply, to: Supply) {
  require town.roads.has(road), is_available(town, road.from, from), is_available(town, road.to, to)
  claim is_available(town, road.to, to.joined(from))

  road_is_route(town, road)
  prove every spot in town.spots {
    if supplies(town, spot, road.from) { supplies(town, spot, road.to) }
  } by {
    routes_join(town, spot, road.from, road.to)
  }
}

proof fn route_passes_on(town: Town, found: [Supply], route: [Road], spot: Size, goal: Int) {
  require found.size == town.names.size, spot < found.size, 0 <= goal < found.size
  require every road in town.roads { not adds_supply(road, found) }
  require includes(found[spot], spot), town.leads(route, spot, goal)
  claim includes(found[goal], spot)

  if route.last() is some(last) {
    route_passes_on(town, found, route[..route.size - 1], spot, last.from)
  }
}

proof fn no_spot_is_missed(town: Town, found: [Supply]) {
  require found.size == town.names.size, includes_own(town, town.spots, found)
  require every road in town.roads { not adds_supply(road, found) }
  claim every junction, supply in found {
    every spot in town.spots {
      if supplies(town, spot, junction) { includes(supply, spot) }
    }
  }

  prove every junction, supply in found {
    every spot in town.spots {
      every route: Route {
        if town.capacity(spot) > 0 and town.leads(route.roads, spot, junction) {
          includes(supply, spot)
        }
      }
    }
  } by {
    route_passes_on(town, found, route.roads, spot, junction)
  }
}
