// The search asks one question many times: can this many trucks be placed so that each of some
// junctions has the trucks that it needs within a target time? This module has its terms. The
// junctions are numbered by their positions in `needs`, which says how many trucks each still
// lacks.
part proofs/candidates

import bitset { BitSet }

// A parking spot, and the junctions that it reaches within the target time.
pub data Candidate { spot: Size, reach: BitSet }

// Whether `wider` reaches every junction in need that `narrower` does.
pub spec fn dominates(wider: Candidate, narrower: Candidate, needs: [Size]) -> Bool {
  every junction in 0..needs.size {
    if needs[junction] > 0 and narrower.reach.has(junction) { wider.reach.has(junction) }
  }
}

// Whether `open` has this candidate, or one that's as good.
pub spec fn offers(open: [Candidate], wanted: Candidate, needs: [Size]) -> Bool {
  any candidate in open { dominates(candidate, wanted, needs) }
}

// Whether `team`, which has a candidate for each of its trucks, meets every need.
pub spec fn is_answer(team: [Candidate], open: [Candidate], needs: [Size], trucks: Int) -> Bool {
  team.size <= trucks
    and (every member in team { offers(open, member, needs) })
    and every junction in 0..needs.size {
      team.count(member => member.reach.has(junction)) >= needs[junction]
    }
}

pub spec fn has_answer(open: [Candidate], needs: [Size], trucks: Int) -> Bool {
  any team: List<Candidate> { is_answer(team, open, needs, trucks) }
}

pub spec fn has_spot(open: [Candidate], spot: Size) -> Bool {
  any candidate in open { candidate.spot == spot }
}

pub spec fn remaining(needs: [Size], candidate: Candidate) -> [Size] {
  range_list(0, needs.size).map(junction => {
    if needs[junction] > 0 and candidate.reach.has(junction) {
      Size(needs[junction] - 1)
    } else {
      needs[junction]
    }
  })
}

// Returns what the junctions still need once a truck waits at `candidate`.
pub fn needs_after(needs: [Size], candidate: Candidate) -> List<Size> {
  claim result == remaining(needs, candidate)

  List.filled_by(needs.size, junction => {
    need = needs[junction]
    if need > 0 and candidate.reach.has(junction) { need - 1 } else { need }
  })
}

// Leaves out the junctions that need nothing, and then each candidate that reaches no more than
// another does. Trucks may share a spot, so a truck can always move to that other one.
pub fn undominated(candidates: [Candidate], needs: [Size]) -> List<Candidate> {
  claim every candidate in candidates { offers(result, candidate, needs) }
  claim every candidate in result { has_spot(candidates, candidate.spot) }

  var needy = BitSet.new()
  for junction, need in needs {
    invariant every earlier in 0..junction {
      if needs[earlier] > 0 { needy.has(earlier) }
    }

    if need > 0 { needy.add(junction) }
  }

  var narrowed = copy candidates
  for at, edit candidate in narrowed {
    invariant narrowed.size == candidates.size

    candidate.reach.retain_all(needy)
  }

  prove every candidate in narrowed { has_spot(candidates, candidate.spot) }
  narrowed.sort_by_int(candidate => -candidate.reach.count())
  prove every candidate in candidates { offers(narrowed, candidate, needs) }
  prove every candidate in narrowed { has_spot(candidates, candidate.spot) }
  spec sorted = narrowed

  var kept = List<Candidate>()
  for at, candidate in take narrowed {
    invariant every each in kept { has_spot(candidates, each.spot) }
    invariant every i in 0..at { offers(kept, sorted[i], needs) }

    if not kept.any(wider => wider.reach.has_all(candidate.reach)) { kept.push(candidate) }
  }

  kept
}

pub type Weight = u32

// Leaves out the candidates that can't be part of an answer, whatever the weights are. Between
// them, the trucks have to reach the weight of all the needs. So a candidate is no use if that's
// out of reach even when all the other trucks are at the heaviest one.
pub fn heavy_enough(
  open: [Candidate],
  needs: [Size],
  trucks: Int,
  weights: [Weight],
) -> List<Candidate> {
  require weights.size == needs.size
  claim if has_answer(open, needs, trucks) { has_answer(result, needs, trucks) }
  claim every candidate in result { open.has(candidate) }

  needed = weight_needed(needs, weights)
  reached = open.map(candidate => weight_reached(candidate, weights))
  heaviest = reached.max() else return []
  var kept = List<Candidate>()
  for at, candidate in open {
    if reached[at] + i128(heaviest) * (trucks - 1) >= needed { kept.push(candidate) }
  }

  proof light_ones_are_unused(open, kept, needs, trucks, weights, heaviest)
  kept
}

fn weight_needed(needs: [Size], weights: [Weight]) -> Int {
  require weights.size == needs.size
  claim result == load(needs, weights, needs.size)

  var total = 0
  for junction, need in needs { total += need * weights[junction] }

  total
}

fn weight_reached(candidate: Candidate, weights: [Weight]) -> Int {
  claim result == lift(candidate, weights, weights.size)

  var total = 0
  for junction, weight in weights {
    if candidate.reach.has(junction) { total += weight }
  }

  total
}
