// Why a target that the watched junctions rule out is out of reach for the whole town.
part of plan

spec fn has_all_within(reach: BitSet, watched: [Watched], at: Int, target: Int) -> Bool {
  every number, each in watched {
    if 0 <= at < each.times.size and each.times[at] <= target { reach.has(number) }
  }
}

proof fn less_time_is_no_better(town: Town, fleet: Int, limit: Int, shorter: Int) {
  require is_out_of_reach(town, fleet, limit)
  claim if shorter <= limit { is_out_of_reach(town, fleet, shorter) }
}

// Whichever truck answers a junction may be the busy one, so another can answer it too.
proof fn two_reach(
  town: Town,
  rival: [Size],
  team: [Candidate],
  junction: Int,
  number: Int,
  target: Int,
) {
  require serves(town, rival, target), 0 <= junction < town.names.size, team.size == rival.size
  require every truck, spot in rival {
    if town.can_drive(spot, junction, target) { team[truck].reach.has(number) }
  }

  claim team.count(member => member.reach.has(number)) >= 2

  prove response.has_responder(town, rival, junction, 0, target)
}

proof fn rivals_are_answers(
  town: Town,
  fleet: Int,
  watched: [Watched],
  open: [Candidate],
  needs: [Size],
  target: Int,
) {
  require needs.size == watched.size, every need in needs { need == 2 }
  require every each in watched { each.is_true_of(town) }
  require open.size == town.spots.size
  require every at, candidate in open { has_all_within(candidate.reach, watched, at, target) }
  claim has_answer(open, needs, fleet) or is_out_of_reach(town, fleet, target)

  prove every rival: List<Size> {
    if is_allowed(town, fleet, rival) and serves(town, rival, target) {
      has_answer(open, needs, fleet)
    }
  } by {
    team = rival.map(spot => candidate_at(town, open, spot))
    prove every number in 0..needs.size {
      team.count(member => member.reach.has(number)) >= needs[number]
    } by {
      two_reach(town, rival, team, watched[number].junction, number, target)
    }
  }
}

spec fn candidate_at(town: Town, open: [Candidate], spot: Size) -> Candidate {
  at = town.spots.find_where(each => each == spot) else open.size
  if at < open.size { open[at] } else { Candidate { spot, reach: BitSet.new(), room: 0 } }
}
