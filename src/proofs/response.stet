// Why the order of a placement's trucks makes no difference to its times, and other facts about
// what it serves.
part of response

pub spec fn trucks_within(town: Town, placement: [Size], junction: Int, limit: Int) -> Int {
  placement.count(spot => town.can_drive(spot, junction, limit))
}

spec fn is_backed_up(town: Town, placement: [Size], junction: Int, limit: Int) -> Bool {
  every busy in 0..placement.size { has_responder(town, placement, junction, busy, limit) }
}

// Whichever truck answers a junction may be the busy one, so another can answer it too.
pub proof fn two_reach(town: Town, placement: [Size], junction: Int, limit: Int) {
  require placement.size > 0, is_backed_up(town, placement, junction, limit)
  claim trucks_within(town, placement, junction, limit) >= 2
}

pub proof fn less_time_is_no_better(town: Town, fleet: Int, limit: Int, shorter: Int) {
  require is_out_of_reach(town, fleet, limit)
  claim if shorter <= limit { is_out_of_reach(town, fleet, shorter) }
}

proof fn any_order_does(town: Town, before: [Size], after: [Size], junctions: Int, limit: Int) {
  require is_permutation(after, before), before.size > 0
  require every junction in 0..junctions { is_backed_up(town, before, junction, limit) }
  claim every junction in 0..junctions { is_backed_up(town, after, junction, limit) }
}

proof fn worst_case_stays(
  town: Town,
  placement: [Size],
  old_case: WorstCase,
  pair: Nearest,
  new_case: WorstCase,
) {
  require is_nearest(town, placement, old_case.junction, pair)
  require pair.backup_time == old_case.time, old_case.time != no_route
  require new_case == WorstCase { ..old_case, busy: pair.first, responder: pair.backup }
  claim every before: List<Size> {
    if is_permutation(placement, before) and is_worst_case(town, before, old_case) {
      is_worst_case(town, placement, new_case)
    }
  }

  prove every before: List<Size> {
    if is_permutation(placement, before) and is_worst_case(town, before, old_case) {
      is_worst_case(town, placement, new_case)
    }
  } by {
    any_order_does(town, before, placement, town.names.size, old_case.time)
    any_order_does(town, before, placement, old_case.junction, old_case.time - 1)
  }
}
