// Why none of the search by spot's shortcuts loses an answer.
part of candidates

// The weight of the needs of the first `count` junctions.
spec fn load(needs: [Size], weights: [Weight], count: Int) -> Int {
  if count <= 0 or count > needs.size or count > weights.size { return 0 }
  load(needs, weights, count - 1) + needs[count - 1] * weights[count - 1]
}

// The weight of those of the first `count` junctions that are in `reach`.
spec fn lift(reach: BitSet, weights: [Weight], count: Int) -> Int {
  claim result >= 0

  if count <= 0 or count > weights.size { return 0 }
  lift(reach, weights, count - 1) + if reach.has(count - 1) { Int(weights[count - 1]) } else { 0 }
}

spec fn above_par(reach: BitSet, weights: [Weight], par: Int) -> Int {
  max(lift(reach, weights, weights.size) - par, 0)
}

// The weight above `par` that trucks would reach, if they filled every candidate.
spec fn surplus(open: [Candidate], weights: [Weight], par: Int) -> Int {
  open.sum(candidate => above_par(candidate.reach, weights, par) * candidate.room)
}

// Unlike `has`, this tells the prover that the two reach the same junctions.
spec fn is_among(open: [Candidate], candidate: Candidate) -> Bool {
  any each in open { identical(each, candidate) }
}

spec fn needs_at_most(candidate: Candidate, needs: [Size], most: Int) -> Bool {
  every junction, need in needs {
    if candidate.reach.has(junction) { need <= most }
  }
}

// Whether these two, which may be one and the same, can do all that the candidate can.
spec fn stand_in(one: Candidate, other: Candidate, candidate: Candidate, needs: [Size]) -> Bool {
  dominates(one, candidate, needs)
    and dominates(other, candidate, needs)
    and needs_at_most(candidate, needs, room_of(one, other))
}

spec fn room_of(one: Candidate, other: Candidate) -> Int {
  if one.spot == other.spot { one.room } else { one.room + other.room }
}

spec fn is_outdone(kept: [Candidate], candidate: Candidate, needs: [Size]) -> Bool {
  any one in kept {
    any other in kept { stand_in(one, other, candidate, needs) }
  }
}

spec fn is_kept_or_spare(kept: [Candidate], candidate: Candidate, needs: [Size]) -> Bool {
  kept.has(candidate) or candidate.room == 0 or is_outdone(kept, candidate, needs)
}

// How many of the team's trucks aren't at one of `kept`.
spec fn strays(team: [Candidate], kept: [Candidate]) -> Int {
  team.count(member => not can_hold(kept, member.spot, 0))
}

proof fn truck_can_move(
  team: [Candidate],
  open: [Candidate],
  needs: [Size],
  trucks: Int,
  at: Int,
  wider: Candidate,
) {
  require are_distinct(open), is_answer(team, open, needs, trucks), 0 <= at < team.size
  require is_among(open, wider), dominates(wider, team[at], needs)
  require trucks_at(team, wider.spot) < wider.room
  claim is_answer(team.with_item_at(at, wider), open, needs, trucks)
}

proof fn truck_can_go(
  team: [Candidate],
  open: [Candidate],
  needs: [Size],
  trucks: Int,
  at: Int,
  one: Candidate,
  other: Candidate,
) {
  require are_distinct(open), is_answer(team, open, needs, trucks), 0 <= at < team.size
  require is_among(open, one),
    is_among(open, other),
    team[at].spot != one.spot,
    team[at].spot != other.spot
  require dominates(one, team[at], needs), dominates(other, team[at], needs)
  require trucks_at(team, one.spot) >= one.room, trucks_at(team, other.spot) >= other.room
  require every junction, need in needs {
    if need > 0 and team[at].reach.has(junction) { need <= room_of(one, other) }
  }

  claim is_answer(team.without(at), open, needs, trucks)

  rest = team.without(at)
  prove every junction in 0..needs.size {
    rest.count(member => member.reach.has(junction)) >= needs[junction]
  } by {
    if needs[junction] > 0 and team[at].reach.has(junction) {
      prove every member in rest {
        if member.spot == one.spot or member.spot == other.spot { member.reach.has(junction) }
      }
    }
  }
}

// Each stray moves to a candidate that outdoes its own, or leaves the team if those are full.
proof fn strays_can_leave(
  team: [Candidate],
  open: [Candidate],
  kept: [Candidate],
  needs: [Size],
  trucks: Int,
) {
  require are_distinct(open), every each in kept { is_among(open, each) }
  require every each in open { is_kept_or_spare(kept, each, needs) }
  require is_answer(team, open, needs, trucks)
  claim has_answer(kept, needs, trucks)
  decreases strays(team, kept)

  if team.find_where(member => not can_hold(kept, member.spot, 0)) is some(at) {
    prove offers(open, team[at], 1, needs)
    if open.first_where(each => is_same_spot(each, team[at], needs) and each.room > 0) is some(own)
        and kept.first_where(one => kept.any(other => stand_in(one, other, own, needs)))
          is some(one)
        and kept.first_where(other => stand_in(one, other, own, needs)) is some(other) {
      if trucks_at(team, one.spot) < one.room {
        truck_can_move(team, open, needs, trucks, at, one)
        strays_can_leave(team.with_item_at(at, one), open, kept, needs, trucks)
      } else if trucks_at(team, other.spot) < other.room {
        truck_can_move(team, open, needs, trucks, at, other)
        strays_can_leave(team.with_item_at(at, other), open, kept, needs, trucks)
      } else {
        truck_can_go(team, open, needs, trucks, at, one, other)
        strays_can_leave(team.without(at), open, kept, needs, trucks)
      }
    }
  }
}

proof fn outdone_ones_are_unused(open: [Candidate], kept: [Candidate], needs: [Size], trucks: Int) {
  require are_distinct(open), every each in kept { is_among(open, each) }
  require every each in open { is_kept_or_spare(kept, each, needs) }
  claim if has_answer(open, needs, trucks) { has_answer(kept, needs, trucks) }

  prove every team: List<Candidate> {
    if is_answer(team, open, needs, trucks) { has_answer(kept, needs, trucks) }
  } by {
    strays_can_leave(team, open, kept, needs, trucks)
  }
}

pub proof fn need_is_reached(open: [Candidate], needs: [Size], trucks: Int, junction: Size) {
  require junction < needs.size, needs[junction] > 0
  claim if has_answer(open, needs, trucks) {
    any candidate in open { candidate.reach.has(junction) }
  }
}

// Whether the member is at the candidate, which has room for all of the team's trucks there.
spec fn holds(candidate: Candidate, member: Candidate, team: [Candidate], needs: [Size]) -> Bool {
  is_same_spot(candidate, member, needs) and trucks_at(team, member.spot) <= candidate.room
}

// Once one member's truck is placed at `pick`, the other members meet the needs that remain.
proof fn others_finish(
  team: [Candidate],
  open: [Candidate],
  needs: [Size],
  trucks: Int,
  at: Int,
  pick: Int,
) {
  require is_answer(team, open, needs, trucks), 0 <= at < team.size, 0 <= pick < open.size
  require holds(open[pick], team[at], team, needs)
  claim open[pick].room > 0
  claim is_answer(
    team.without(at),
    after_truck(open, pick),
    remaining(needs, open[pick]),
    trucks - 1,
  )

  rest = team.without(at)
  after = after_truck(open, pick)
  left = remaining(needs, open[pick])
  prove every member in rest { offers(after, member, trucks_at(rest, member.spot), left) } by {
    prove offers(open, member, trucks_at(team, member.spot), needs)
  }
}

pub proof fn used_or_not(open: [Candidate], needs: [Size], trucks: Int, pick: Int) {
  require 0 <= pick < open.size
  claim if has_answer(open, needs, trucks) {
    has_answer(after_truck(open, pick), remaining(needs, open[pick]), trucks - 1)
      or has_answer(open.without(pick), needs, trucks)
  }

  prove every team: List<Candidate> {
    if is_answer(team, open, needs, trucks) {
      has_answer(after_truck(open, pick), remaining(needs, open[pick]), trucks - 1)
        or has_answer(open.without(pick), needs, trucks)
    }
  } by {
    if team.find_where(member => holds(open[pick], member, team, needs)) is some(at) {
      others_finish(team, open, needs, trucks, at, pick)
    }
  }
}

proof fn one_truck_lifts(needs: [Size], weights: [Weight], pick: Candidate, count: Int) {
  require weights.size == needs.size, 0 <= count <= needs.size
  claim load(needs, weights, count)
    <= load(remaining(needs, pick), weights, count) + lift(pick.reach, weights, count)

  if count > 0 { one_truck_lifts(needs, weights, pick, count - 1) }
}

proof fn team_lifts(
  team: [Candidate],
  open: [Candidate],
  needs: [Size],
  trucks: Int,
  weights: [Weight],
  par: Int,
) {
  require weights.size == needs.size, is_answer(team, open, needs, trucks), par >= 0
  claim load(needs, weights, needs.size) <= par * trucks + surplus(open, weights, par)
  decreases team.size

  if team.size == 0 {} else if open.find_where(each => holds(each, team[0], team, needs))
      is some(pick) {
    others_finish(team, open, needs, trucks, 0, pick)
    rest = remaining(needs, open[pick])
    team_lifts(team.without(0), after_truck(open, pick), rest, trucks - 1, weights, par)
    one_truck_lifts(needs, weights, open[pick], needs.size)
  }
}

spec fn is_heavy(
  candidate: Candidate,
  open: [Candidate],
  needs: [Size],
  trucks: Int,
  weights: [Weight],
  par: Int,
) -> Bool {
  min(lift(candidate.reach, weights, weights.size), par)
      + par * (trucks - 1)
      + surplus(open, weights, par)
    >= load(needs, weights, needs.size)
}

proof fn light_ones_are_unused(
  open: [Candidate],
  kept: [Candidate],
  needs: [Size],
  trucks: Int,
  weights: [Weight],
  par: Int,
) {
  require weights.size == needs.size, par >= 0
  require every candidate in open {
    if is_heavy(candidate, open, needs, trucks, weights, par) { kept.has(candidate) }
  }

  claim if has_answer(open, needs, trucks) { has_answer(kept, needs, trucks) }

  prove every team: List<Candidate> {
    if is_answer(team, open, needs, trucks) { is_answer(team, kept, needs, trucks) }
  } by {
    prove every at in 0..team.size {
      offers(kept, team[at], trucks_at(team, team[at].spot), needs)
    } by {
      prove offers(open, team[at], trucks_at(team, team[at].spot), needs)
      if open.find_where(each => holds(each, team[at], team, needs)) is some(pick) {
        member_is_heavy(team, open, needs, trucks, weights, par, at, pick)
        prove kept.has(open[pick])
      }
    }
  }
}

proof fn member_is_heavy(
  team: [Candidate],
  open: [Candidate],
  needs: [Size],
  trucks: Int,
  weights: [Weight],
  par: Int,
  at: Int,
  pick: Int,
) {
  require weights.size == needs.size, is_answer(team, open, needs, trucks), par >= 0
  require 0 <= at < team.size, 0 <= pick < open.size, holds(open[pick], team[at], team, needs)
  claim is_heavy(open[pick], open, needs, trucks, weights, par)

  others_finish(team, open, needs, trucks, at, pick)
  rest = remaining(needs, open[pick])
  team_lifts(team.without(at), after_truck(open, pick), rest, trucks - 1, weights, par)
  one_truck_lifts(needs, weights, open[pick], needs.size)
}
