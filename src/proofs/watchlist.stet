// Why a target that the watched junctions rule out is out of reach for the whole town.
part of watchlist

proof fn free_trucks_meet_need(
  town: Town,
  rival: [Size],
  fixed: [Size],
  free: [Size],
  each: Watched,
  target: Int,
) {
  require serves(town, rival, target), is_permutation(rival, fixed + free)
  require each.is_true_of(town, fixed)
  claim free.count(spot => town.can_drive(spot, each.junction, target)) >= each.need(target)

  response.two_reach(town, rival, each.junction, target)
}

spec fn is_demand(demand: Demand, each: Watched, target: Int) -> Bool {
  demand.need == each.need(target)
    and every at, time in each.times { time > target or demand.spots.has(at) }
}

spec fn are_demands(demands: [Demand], watched: [Watched], target: Int) -> Bool {
  demands.size == watched.size
    and every number, demand in demands { is_demand(demand, watched[number], target) }
}

spec fn position_of(town: Town, spot: Size) -> Size {
  town.spots.find_where(each => each == spot) else town.spots.size
}

spec fn positions_of(town: Town, free: [Size]) -> [Size] {
  free.map(spot => position_of(town, spot))
}

proof fn positions_fit(town: Town, rooms: [Room], free: [Size]) {
  require are_rooms(town, rooms), fit_beside_fixed(town, free)
  claim fits(positions_of(town, free), rooms)

  prove every spot in free { town.spots.get(position_of(town, spot)) == spot }
}

proof fn positions_reach(
  town: Town,
  fixed: [Size],
  free: [Size],
  demand: Demand,
  each: Watched,
  target: Int,
) {
  require is_demand(demand, each, target), each.is_true_of(town, fixed)
  require every spot in free { town.spots.has(spot) }
  claim trucks_in(positions_of(town, free), demand.spots)
    >= free.count(spot => town.can_drive(spot, each.junction, target))
}

proof fn rivals_are_teams(
  town: Town,
  fleet: Int,
  fixed: [Size],
  watched: [Watched],
  question: Question,
  target: Int,
) {
  require are_fixed(town, fixed), every each in watched { each.is_true_of(town, fixed) }
  require are_rooms(town, question.rooms), are_demands(question.demands, watched, target)
  claim has_team(question, fleet - fixed.size) or is_out_of_reach(town, fleet, target)

  prove every rival: List<Size> {
    if is_allowed(town, fleet, rival) and serves(town, rival, target) {
      has_team(question, fleet - fixed.size)
    }
  } by {
    free = others(rival, fixed)
    fixed_are_included(town, fixed, rival)
    team = positions_of(town, free)
    positions_fit(town, question.rooms, free)
    prove every number, demand in question.demands {
      trucks_in(team, demand.spots) >= demand.need
    } by {
      free_trucks_meet_need(town, rival, fixed, free, watched[number], target)
      positions_reach(town, fixed, free, demand, watched[number], target)
    }
  }
}
