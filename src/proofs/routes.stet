// Facts about routes, and why times that no road can improve on are the fastest.
part of town

pub proof fn more_time_does(town: Town, start: Int, goal: Int, limit: Int, longer: Int) {
  about town.can_drive(start, goal, limit), town.can_drive(start, goal, longer)
  claim if limit <= longer and town.can_drive(start, goal, limit) {
    town.can_drive(start, goal, longer)
  }
}

proof fn staying_put(town: Town, start: Int) {
  claim town.can_drive(start, start, 0)

  route = Route { roads: [] }
  prove town.leads(route.roads, start, start) and duration(route.roads) == 0
}

proof fn one_more_road(town: Town, start: Int, road: Road, limit: Int) {
  require town.roads.has(road), town.can_drive(start, road.from, limit)
  claim town.can_drive(start, road.to, limit + road.time)

  prove every route: Route {
    if town.leads(route.roads, start, road.from) and duration(route.roads) <= limit {
      town.can_drive(start, road.to, limit + road.time)
    }
  } by {
    longer = Route { roads: route.roads + [road] }
    prove longer.roads[..longer.roads.size - 1] == route.roads
    prove town.leads(longer.roads, start, road.to) and duration(longer.roads) <= limit + road.time
  }
}

proof fn road_comes_first(town: Town, road: Road, rest: [Road], goal: Int) {
  require town.roads.has(road), town.leads(rest, road.to, goal)
  claim town.can_drive(road.from, goal, duration(rest) + road.time)

  if rest.last() is some(last) {
    road_comes_first(town, road, rest[..rest.size - 1], last.from)
    one_more_road(town, road.from, last, duration(rest[..rest.size - 1]) + road.time)
  } else {
    staying_put(town, road.from)
  }
}

proof fn road_adds_time(town: Town, direction: Direction, source: Int, road: Road, limit: Int) {
  require town.roads.has(road)
  require town.links_within(direction, source, road.near_end(direction), limit)
  claim town.links_within(direction, source, road.far_end(direction), limit + road.time)

  if direction == :forward {
    one_more_road(town, source, road, limit)
  } else {
    prove every rest: Route {
      if town.leads(rest.roads, road.to, source) and duration(rest.roads) <= limit {
        town.can_drive(road.from, source, limit + road.time)
      }
    } by {
      road_comes_first(town, road, rest.roads, source)
    }
  }
}

// If no road gains more than its own time, nor does a route.
proof fn gain_is_limited(town: Town, marks: [Int], route: [Road], start: Int, goal: Int) {
  require marks.size == town.names.size, 0 <= start < marks.size, 0 <= goal < marks.size
  require every road in town.roads { marks[road.to] - marks[road.from] <= road.time }
  require town.leads(route, start, goal)
  claim marks[goal] - marks[start] <= duration(route)

  if route.last() is some(last) {
    gain_is_limited(town, marks, route[..route.size - 1], start, last.from)
  }
}

proof fn nothing_beats_from(town: Town, times: [Int], start: Int) {
  require times.size == town.names.size, 0 <= start < times.size, times[start] == 0
  require every road in town.roads { times[road.to] - road.time <= times[road.from] }
  claim every goal, time in times { not town.can_drive(start, goal, time - 1) }

  prove every goal, time in times { not town.can_drive(start, goal, time - 1) } by {
    prove every route: Route {
      if town.leads(route.roads, start, goal) { time <= duration(route.roads) }
    } by {
      gain_is_limited(town, times, route.roads, start, goal)
    }
  }
}

proof fn nothing_beats_to(town: Town, times: [Int], goal: Int) {
  require times.size == town.names.size, 0 <= goal < times.size, times[goal] == 0
  require every road in town.roads { times[road.from] - road.time <= times[road.to] }
  claim every start, time in times { not town.can_drive(start, goal, time - 1) }

  prove every start, time in times { not town.can_drive(start, goal, time - 1) } by {
    prove every route: Route {
      if town.leads(route.roads, start, goal) { time <= duration(route.roads) }
    } by {
      gain_is_limited(town, times.map(each => -each), route.roads, start, goal)
    }
  }
}

pub proof fn route_to_itself(town: Town, junction: Int) {
  claim town.has_route(junction, junction)

  staying_put(town, junction)
}

pub proof fn road_is_route(town: Town, road: Road) {
  require town.roads.has(road)
  claim town.has_route(road.from, road.to)

  staying_put(town, road.from)
  one_more_road(town, road.from, road, 0)
}

proof fn route_goes_on(town: Town, start: Int, via: Int, goal: Int, rest: [Road]) {
  require town.has_route(start, via), town.leads(rest, via, goal)
  claim town.has_route(start, goal)

  if rest.last() is some(last) {
    route_goes_on(town, start, via, last.from, rest[..rest.size - 1])
    prove every route: Route {
      if town.leads(route.roads, start, last.from) { town.has_route(start, goal) }
    } by {
      one_more_road(town, start, last, duration(route.roads))
    }
  }
}

pub proof fn routes_join(town: Town, start: Int, via: Int, goal: Int) {
  claim if town.has_route(start, via) and town.has_route(via, goal) { town.has_route(start, goal) }

  prove every rest: Route {
    if town.has_route(start, via) and town.leads(rest.roads, via, goal) {
      town.has_route(start, goal)
    }
  } by {
    route_goes_on(town, start, via, goal, rest.roads)
  }
}

proof fn road_links(town: Town, direction: Direction, sources: [Size], road: Road) {
  require town.roads.has(road)
  require any source in sources { town.links(direction, source, road.near_end(direction)) }
  claim any source in sources { town.links(direction, source, road.far_end(direction)) }

  road_is_route(town, road)
  if sources.first_where(source => town.links(direction, source, road.near_end(direction)))
      is some(source) {
    routes_join(town, source, road.from, road.to)  // Going forward, the road comes last.
    routes_join(town, road.from, road.to, source)  // Going backward, it comes first.
  }
}

proof fn route_stays(
  town: Town,
  direction: Direction,
  is_inside: [Bool],
  route: [Road],
  start: Int,
  goal: Int,
) {
  require is_inside.size == town.names.size, 0 <= start < is_inside.size, 0 <= goal < is_inside.size
  require every road in town.roads {
    if is_inside[road.near_end(direction)] { is_inside[road.far_end(direction)] }
  }

  require town.leads(route, start, goal)
  claim if direction == :forward and is_inside[start] { is_inside[goal] }
  claim if direction == :backward and is_inside[goal] { is_inside[start] }

  if route.last() is some(last) {
    route_stays(town, direction, is_inside, route[..route.size - 1], start, last.from)
  }
}

// If no road leaves a set of junctions, nor does a route.
proof fn no_route_leaves(town: Town, direction: Direction, is_inside: [Bool]) {
  require is_inside.size == town.names.size
  require every road in town.roads {
    if is_inside[road.near_end(direction)] { is_inside[road.far_end(direction)] }
  }

  claim every source in 0..is_inside.size {
    every junction in 0..is_inside.size {
      if is_inside[source] and town.links(direction, source, junction) { is_inside[junction] }
    }
  }

  prove every start in 0..is_inside.size {
    every goal in 0..is_inside.size {
      every route: Route {
        if town.leads(route.roads, start, goal) {
          if direction == :forward {
            not is_inside[start] or is_inside[goal]
          } else {
            not is_inside[goal] or is_inside[start]
          }
        }
      }
    }
  } by {
    route_stays(town, direction, is_inside, route.roads, start, goal)
  }
}
