// Answers a question for a larger fleet. It settles one spot after another, and rules spots out by
// bounds that weigh all the trucks at once, so it copes with more trucks than zones do.
part proofs/by_spot

import bitset { BitSet }
import ./candidates {
  Candidate, are_distinct, can_hold, has_answer, heavy_enough, is_answer, need_is_reached,
  needs_after, offers, trucks_at, undominated, used_or_not,
}
import ./question { Outcome, Question, answers, fits, has_team, trucks_in }
import ./relaxation

// Looks for a team of at most `trucks` that meets the demands.
pub fn search(question: Question, trucks: Int, should_stop: fn() -> Bool) -> Outcome {
  require trucks >= 0
  claim if result is :found(team) { team.size <= trucks and fits(team, question.rooms) }
  claim if result is :impossible { not has_team(question, trucks) }
  claim if trucks == 0 { result is not :stopped }

  candidates = candidates_for(question)
  needs = question.demands.map(demand => demand.need)
  proof layout_loses_no_team(question, candidates, needs, trucks)
  settle(candidates, needs, trucks, should_stop)
}

// A question lists the spots that help with each demand. This search compares spots with each
// other, so it lists the demands that each spot helps with.
fn candidates_for(question: Question) -> List<Candidate> {
  claim is_layout_of(result, question, question.demands.size)

  var candidates = List.filled_by(question.rooms.size, spot => Candidate {
    spot,
    reach: BitSet.new(),
    room: question.rooms[spot],
  })

  for number, demand in question.demands {
    for spot in demand.spots.iter() {
      invariant is_layout_of(candidates, question, number)
      invariant every at, candidate in candidates {
        if demand.spots.has(at) and not _rest.has(at) { candidate.reach.has(number) }
      }

      candidates[spot].reach.add(number)
    }
  }

  candidates
}

// Looks for at most `trucks` spots that meet the needs. A spot may be used as many times as it
// has room for.
fn settle(
  candidates: [Candidate],
  needs: [Size],
  trucks: Int,
  should_stop: fn() -> Bool,
) -> Outcome {
  require trucks >= 0
  proved require are_distinct(candidates)
  claim if result is :found(spots) {
    spots.size <= trucks
      and every spot in spots { can_hold(candidates, spot, spots.count_of(spot)) }
  }

  claim if result is :impossible { not has_answer(candidates, needs, trucks) }
  claim if trucks == 0 { result is not :stopped }

  if needs.all(need => need == 0) { return :found([]) }
  if needs.any(need => need > trucks) { return :impossible }

  // Each pass settles one candidate: either some answer has a truck there, or it's ruled out.
  var open = undominated(candidates, needs, trucks)
  loop {
    invariant are_distinct(open)
    invariant every each in open { each.room > 0 and can_hold(candidates, each.spot, each.room) }
    invariant if has_answer(candidates, needs, trucks) { has_answer(open, needs, trucks) }

    if should_stop() { return :stopped }
    junction = scarcest_junction(open, needs)
    if not open.any(candidate => candidate.reach.has(junction)) {
      proof need_is_reached(open, needs, trucks, junction)
      return :impossible
    }

    advice = relaxation.advise(open, needs, trucks, should_stop)
    spot = likeliest_spot(open, junction, advice.shares)
    open = heavy_enough(open, needs, trucks, advice.weights)
    pick = open.find_where(candidate => candidate.spot == spot) else continue
    proof used_or_not(open, needs, trucks, pick)
    open[pick].room -= 1
    match settle(open, needs_after(needs, open[pick]), trucks - 1, should_stop) {
      :found(others) => return :found(others + [open[pick].spot])
      :stopped => return :stopped
      :impossible => _ = open.remove(pick)
    }
  }
}

// Of the junctions that need a truck, returns the one that the fewest candidates reach.
fn scarcest_junction(open: [Candidate], needs: [Size]) -> Size {
  require needs.any(need => need > 0)
  claim result < needs.size and needs[result] > 0

  choices = List.filled_by(needs.size, junction => {
    (needs[junction] == 0, open.count(candidate => candidate.reach.has(junction)))
  })

  choices.find_min_by(key => key) else panic("some junction needs a truck")
}

// Of the candidates that reach the junction, returns the spot of the one with the largest share.
fn likeliest_spot(open: [Candidate], junction: Size, shares: [F64]) -> Size {
  ranks = List.filled_by(open.size, at => (open[at].reach.has(junction), shares[at]))
  open[ranks.find_max_by(rank => rank) else panic("some candidate reaches the junction")].spot
}
