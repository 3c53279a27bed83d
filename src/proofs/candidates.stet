// Why none of the exhaustive search's shortcuts loses an answer.
part of candidates

// The weight of the needs of the first `count` junctions.
spec fn load(needs: [Size], weights: [Weight], count: Int) -> Int {
  if count <= 0 or count > needs.size or count > weights.size { return 0 }
  load(needs, weights, count - 1) + needs[count - 1] * weights[count - 1]
}

// The weight of those of the first `count` junctions that the candidate reaches.
spec fn lift(candidate: Candidate, weights: [Weight], count: Int) -> Int {
  claim result >= 0

  if count <= 0 or count > weights.size { return 0 }
  lift(candidate, weights, count - 1)
    + if candidate.reach.has(count - 1) { Int(weights[count - 1]) } else { 0 }
}

pub proof fn better_ones_do(open: [Candidate], better: [Candidate], needs: [Size], trucks: Int) {
  require every candidate in open { offers(better, candidate, needs) }
  claim if has_answer(open, needs, trucks) { has_answer(better, needs, trucks) }
}

pub proof fn need_is_reached(open: [Candidate], needs: [Size], trucks: Int, junction: Size) {
  require junction < needs.size, needs[junction] > 0
  claim if has_answer(open, needs, trucks) {
    any candidate in open { candidate.reach.has(junction) }
  }
}

// Once one member's truck is placed at `pick`, the other members meet the needs that remain.
proof fn others_finish(
  team: [Candidate],
  open: [Candidate],
  needs: [Size],
  trucks: Int,
  at: Int,
  pick: Candidate,
) {
  require is_answer(team, open, needs, trucks),
    0 <= at < team.size,
    dominates(pick, team[at], needs)
  claim is_answer(team.without(at), open, remaining(needs, pick), trucks - 1)
}

pub proof fn used_or_not(open: [Candidate], needs: [Size], trucks: Int, pick: Int) {
  require 0 <= pick < open.size
  claim if has_answer(open, needs, trucks) {
    has_answer(open, remaining(needs, open[pick]), trucks - 1)
      or has_answer(open.without(pick), needs, trucks)
  }

  prove every team: List<Candidate> {
    if is_answer(team, open, needs, trucks) {
      has_answer(open, remaining(needs, open[pick]), trucks - 1)
        or has_answer(open.without(pick), needs, trucks)
    }
  } by {
    if team.find_where(member => dominates(open[pick], member, needs)) is some(at) {
      others_finish(team, open, needs, trucks, at, open[pick])
    }
  }
}

proof fn one_truck_lifts(needs: [Size], weights: [Weight], pick: Candidate, count: Int) {
  require weights.size == needs.size, 0 <= count <= needs.size
  claim load(needs, weights, count)
    <= load(remaining(needs, pick), weights, count) + lift(pick, weights, count)

  if count > 0 { one_truck_lifts(needs, weights, pick, count - 1) }
}

proof fn team_lifts(
  team: [Candidate],
  open: [Candidate],
  needs: [Size],
  trucks: Int,
  weights: [Weight],
  heaviest: Int,
) {
  require weights.size == needs.size, is_answer(team, open, needs, trucks), heaviest >= 0
  require every candidate in open { lift(candidate, weights, weights.size) <= heaviest }
  claim load(needs, weights, needs.size) <= heaviest * trucks
  decreases team.size

  if team.size == 0 {} else if open.first_where(candidate => dominates(candidate, team[0], needs))
      is some(pick) {
    others_finish(team, open, needs, trucks, 0, pick)
    team_lifts(team.without(0), open, remaining(needs, pick), trucks - 1, weights, heaviest)
    one_truck_lifts(needs, weights, pick, needs.size)
  }
}

proof fn light_ones_are_unused(
  open: [Candidate],
  kept: [Candidate],
  needs: [Size],
  trucks: Int,
  weights: [Weight],
  heaviest: Int,
) {
  require weights.size == needs.size, heaviest >= 0
  require every candidate in open { lift(candidate, weights, weights.size) <= heaviest }
  require every candidate in open {
    if lift(candidate, weights, weights.size) + heaviest * (trucks - 1)
        >= load(needs, weights, needs.size) {
      kept.has(candidate)
    }
  }

  claim if has_answer(open, needs, trucks) { has_answer(kept, needs, trucks) }

  prove every team: List<Candidate> {
    if is_answer(team, open, needs, trucks) { is_answer(team, kept, needs, trucks) }
  } by {
    prove every at in 0..team.size { offers(kept, team[at], needs) } by {
      prove offers(open, team[at], needs)
      if open.first_where(candidate => dominates(candidate, team[at], needs)) is some(pick) {
        member_is_heavy(team, open, needs, trucks, weights, heaviest, at, pick)
        prove kept.has(pick)
      }
    }
  }
}

proof fn member_is_heavy(
  team: [Candidate],
  open: [Candidate],
  needs: [Size],
  trucks: Int,
  weights: [Weight],
  heaviest: Int,
  at: Int,
  pick: Candidate,
) {
  require weights.size == needs.size, is_answer(team, open, needs, trucks), heaviest >= 0
  require every candidate in open { lift(candidate, weights, weights.size) <= heaviest }
  require 0 <= at < team.size, dominates(pick, team[at], needs)
  claim lift(pick, weights, weights.size) + heaviest * (trucks - 1)
    >= load(needs, weights, needs.size)

  others_finish(team, open, needs, trucks, at, pick)
  team_lifts(team.without(at), open, remaining(needs, pick), trucks - 1, weights, heaviest)
  one_truck_lifts(needs, weights, pick, needs.size)
}
