// Why a question that has a team still has an answer once it's laid out by spot.
part of by_spot

// Whether each spot has its candidate, which reaches those of the first `count` junctions that the
// spot does.
spec fn is_layout_of(candidates: [Candidate], question: Question, count: Int) -> Bool {
  candidates.size == question.rooms.size and every spot, candidate in candidates {
    candidate.spot == spot
      and candidate.room == question.rooms[spot]
      and every number, demand in question.demands {
        if number < count and demand.spots.has(spot) { candidate.reach.has(number) }
      }
  }
}

spec fn candidate_at(candidates: [Candidate], spot: Size) -> Candidate {
  if spot < candidates.size {
    candidates[spot]
  } else {
    Candidate { spot, reach: BitSet.new(), room: 0 }
  }
}

spec fn members_of(candidates: [Candidate], team: [Size]) -> [Candidate] {
  team.map(spot => candidate_at(candidates, spot))
}

proof fn members_fit(question: Question, candidates: [Candidate], needs: [Size], team: [Size]) {
  require is_layout_of(candidates, question, question.demands.size), fits(team, question.rooms)

  spec members = members_of(candidates, team)
  claim every member in members {
    offers(candidates, member, trucks_at(members, member.spot), needs)
  }
}

proof fn members_reach(question: Question, candidates: [Candidate], team: [Size], number: Int) {
  require is_layout_of(candidates, question, question.demands.size), fits(team, question.rooms)
  require 0 <= number < question.demands.size
  claim members_of(candidates, team).count(member => member.reach.has(number))
    >= trucks_in(team, question.demands[number].spots)
}

proof fn layout_loses_no_team(
  question: Question,
  candidates: [Candidate],
  needs: [Size],
  trucks: Int,
) {
  require is_layout_of(candidates, question, question.demands.size),
    needs == question.demands.map(demand => demand.need)
  claim if has_team(question, trucks) { has_answer(candidates, needs, trucks) }

  prove every team: List<Size> {
    if team.size <= trucks and answers(team, question) { has_answer(candidates, needs, trucks) }
  } by {
    members = members_of(candidates, team)
    members_fit(question, candidates, needs, team)
    prove every number in 0..needs.size {
      members.count(member => member.reach.has(number)) >= needs[number]
    } by {
      members_reach(question, candidates, team, number)
    }

    prove is_answer(members, candidates, needs, trucks)
  }
}
