// Facts about routes, and why times that no road can improve on are the fastest.
part of town

pub proof fn more_time_does(town: Town, start: Int, goal: Int, limit: Int, longer: Int) {
  about town.can_drive(start, goal, limit), town.can_drive(start, goal, longer)
  claim if limit <= longer and town.can_drive(start, goal, limit) {
    town.can_drive(start, goal, longer)
  }
}

proof fn staying_put(town: Town, start: Int) {
  claim town.can_drive(start, start, 0)

  route = Route { roads: [] }
  prove town.leads(route.roads, start, start) and duration(route.roads) == 0
}

proof fn one_more_road(town: Town, start: Int, road: Road, limit: Int) {
  require town.roads.has(road), town.can_drive(start, road.from, limit)
  claim town.can_drive(start, road.to, limit + road.time)

  prove every route: Route {
    if town.leads(route.roads, start, road.from) and duration(route.roads) <= limit {
      town.can_drive(start, road.to, limit + road.time)
    }
  } by {
    longer = Route { roads: route.roads + [road] }
    prove longer.roads[..longer.roads.size - 1] == route.roads
    prove town.leads(longer.roads, start, road.to) and duration(longer.roads) <= limit + road.time
  }
}

// If no road gains more than its own time, nor does a route.
proof fn gain_is_limited(town: Town, marks: [Int], route: [Road], start: Int, goal: Int) {
  require marks.size == town.names.size, 0 <= start < marks.size, 0 <= goal < marks.size
  require every road in town.roads { marks[road.to] - marks[road.from] <= road.time }
  require town.leads(route, start, goal)
  claim marks[goal] - marks[start] <= duration(route)

  if route.last() is some(last) {
    gain_is_limited(town, marks, route[..route.size - 1], start, last.from)
  }
}

proof fn nothing_beats_from(town: Town, times: [Int], start: Int) {
  require times.size == town.names.size, 0 <= start < times.size, times[start] == 0
  require every road in town.roads { times[road.to] - road.time <= times[road.from] }
  claim every goal, time in times { not town.can_drive(start, goal, time - 1) }

  prove every goal, time in times { not town.can_drive(start, goal, time - 1) } by {
    prove every route: Route {
      if town.leads(route.roads, start, goal) { time <= duration(route.roads) }
    } by {
      gain_is_limited(town, times, route.roads, start, goal)
    }
  }
}

proof fn nothing_beats_to(town: Town, times: [Int], goal: Int) {
  require times.size == town.names.size, 0 <= goal < times.size, times[goal] == 0
  require every road in town.roads { times[road.from] - road.time <= times[road.to] }
  claim every start, time in times { not town.can_drive(start, goal, time - 1) }

  prove every start, time in times { not town.can_drive(start, goal, time - 1) } by {
    prove every route: Route {
      if town.leads(route.roads, start, goal) { time <= duration(route.roads) }
    } by {
      gain_is_limited(town, times.map(each => -each), route.roads, start, goal)
    }
  }
}
