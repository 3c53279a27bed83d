// Why two trucks in each area are needed, and are enough.
part of gaps

spec fn no_road_enters(town: Town, area: [Size]) -> Bool {
  every road in town.roads {
    if area.has(road.to) { area.has(road.from) }
  }
}

// Whether `homes` says which of the first `count` areas each junction is in.
spec fn has_homes(homes: [Size?], areas: [List<Size>], count: Int) -> Bool {
  count <= areas.size and every junction, home in homes {
    (if home is some(number) { number < count })
      and every number in 0..count { areas[number].has(junction) == (home == number) }
  }
}

proof fn no_fleet_reaches(town: Town, junction: Int) {
  require 0 <= junction < town.names.size,
    is_cut_off(town, junction) or has_one_truck(town, junction)
  claim every fleet: Int { not has_placement(town, fleet) }

  prove every rival: List<Size> {
    if keeps_limits(town, rival) { trucks_reaching(town, rival, junction) < 2 }
  } by {
    if town.spots.first_where(spot => supply.supplies(town, spot, junction)) is some(only) {
      prove trucks_reaching(town, rival, junction) <= rival.count_of(only)
    }
  }
}

proof fn route_starts_inside(town: Town, area: [Size], route: [Road], start: Size, goal: Size) {
  require no_road_enters(town, area), area.has(goal), town.leads(route, start, goal)
  claim area.has(start)

  if route.last() is some(last) {
    route_starts_inside(town, area, route[..route.size - 1], start, last.from)
  }
}

proof fn no_route_enters(town: Town, area: [Size], start: Size, goal: Size) {
  require no_road_enters(town, area)
  claim if area.has(goal) and town.has_route(start, goal) { area.has(start) }

  prove every route: Route {
    if area.has(goal) and town.leads(route.roads, start, goal) { area.has(start) }
  } by {
    route_starts_inside(town, area, route.roads, start, goal)
  }
}

// No route enters an area, so if its members can reach some area's first junction, and be reached
// from one, that's their own.
proof fn heads_are_own(town: Town, areas: [List<Size>], at: Int) {
  require 0 <= at < areas.size, are_apart(areas)
  require every area in areas { area.size > 0 and no_road_enters(town, area) }
  require every member in areas[at] {
    any area in areas { town.has_route(area[0], member) }
  }

  require every member in areas[at] {
    any area in areas { town.has_route(member, area[0]) }
  }

  claim every member in areas[at] {
    town.has_route(member, areas[at][0]) and town.has_route(areas[at][0], member)
  }

  prove every member in areas[at] {
    town.has_route(member, areas[at][0]) and town.has_route(areas[at][0], member)
  } by {
    if areas.find_where(area => town.has_route(area[0], member)) is some(other) {
      // The junction that reaches the member has to be in the member's area.
      no_route_enters(town, areas[at], areas[other][0], member)
    }

    if areas.find_where(area => town.has_route(member, area[0])) is some(other) {
      // The member has to be in the area of the junction that it reaches.
      no_route_enters(town, areas[other], member, areas[other][0])
    }
  }
}

spec fn is_in_first(areas: [List<Size>], count: Int, spot: Size) -> Bool {
  any at in 0..min(count, areas.size) { areas[at].has(spot) }
}

proof fn fixed_are_inside(town: Town, area: [Size], placement: [Size]) {
  require is_in_order(town, area), keeps_limits(town, placement)
  claim trucks_inside(area, placement) >= area.sum(junction => Int(town.fixed_at(junction)))
  claim if are_fixed(town, placement) {
    trucks_inside(area, placement) == area.sum(junction => Int(town.fixed_at(junction)))
  }

  counts_add_up(area, placement)
}

proof fn area_needs_two(town: Town, area: [Size], placement: [Size]) {
  require is_area(town, area), reaches_all_twice(town, placement)
  claim trucks_inside(area, placement) >= 2

  prove every spot in placement {
    if town.has_route(spot, area[0]) { area.has(spot) }
  } by {
    no_route_enters(town, area, spot, area[0])
  }

  prove trucks_reaching(town, placement, area[0]) >= 2
}

proof fn first_areas_add_up(town: Town, areas: [List<Size>], free: [Size], count: Int) {
  require are_apart(areas), 0 <= count <= areas.size
  require every area in areas { trucks_inside(area, free) >= lacking(town, area) }
  claim free.count(spot => is_in_first(areas, count, spot)) >= shortfall(town, areas[..count])

  if count > 0 { first_areas_add_up(town, areas, free, count - 1) }
}

proof fn areas_need_two_each(town: Town, areas: [List<Size>], fixed: [Size]) {
  require lists_areas(town, areas), are_fixed(town, fixed)
  claim every rival: List<Size> {
    if keeps_limits(town, rival) and reaches_all_twice(town, rival) {
      rival.size >= fixed.size + shortfall(town, areas)
    }
  }

  prove every rival: List<Size> {
    if keeps_limits(town, rival) and reaches_all_twice(town, rival) {
      rival.size >= fixed.size + shortfall(town, areas)
    }
  } by {
    free = others(rival, fixed)
    fixed_are_included(town, fixed, rival)
    prove every area in areas { trucks_inside(area, free) >= lacking(town, area) } by {
      area_needs_two(town, area, rival)
      fixed_are_inside(town, area, fixed)
    }

    first_areas_add_up(town, areas, free, areas.size)
  }
}

proof fn two_each_are_enough(town: Town, areas: [List<Size>], placement: [Size]) {
  require lists_areas(town, areas), every area in areas { trucks_inside(area, placement) >= 2 }
  claim reaches_all_twice(town, placement)

  prove every junction in 0..town.names.size {
    trucks_reaching(town, placement, junction) >= 2
  } by {
    if areas.first_where(area => town.has_route(area[0], junction)) is some(area) {
      prove every spot in placement {
        if area.has(spot) { town.has_route(spot, junction) }
      } by {
        routes_join(town, spot, area[0], junction)
      }
    }
  }
}
