// The search asks one question many times: can this many trucks be placed so that each of some
// junctions has the trucks that it needs within a target time? This module has its terms. The
// junctions are numbered by their positions in `needs`, which says how many trucks each still
// lacks.
import bitset { BitSet }

// A parking spot, and the junctions that it reaches within the target time.
pub data Candidate { spot: Size, reach: BitSet }

// Returns what the junctions still need once a truck waits at `candidate`.
pub fn needs_after(needs: [Size], candidate: Candidate) -> List<Size> {
  List.filled_by(needs.size, junction => {
    need = needs[junction]
    if need > 0 and candidate.reach.has(junction) { need - 1 } else { need }
  })
}

// Leaves out the junctions that need nothing, and then each candidate that reaches no more than
// another does. Trucks may share a spot, so a truck can always move to that other one.
pub fn undominated(candidates: [Candidate], needs: [Size]) -> List<Candidate> {
  var needy = BitSet.new()
  for junction, need in needs {
    if need > 0 { needy.add(junction) }
  }

  var narrowed = copy candidates
  for edit candidate in narrowed { candidate.reach.retain_all(needy) }
  narrowed.sort_by_int(candidate => -candidate.reach.count())

  var kept = List<Candidate>()
  for candidate in take narrowed {
    if not kept.any(wider => wider.reach.has_all(candidate.reach)) { kept.push(candidate) }
  }

  kept
}

pub type Weight = u32

// Leaves out the candidates that can't be part of an answer, whatever the weights are. Between
// them, the trucks have to reach the weight of all the needs. So a candidate is no use if that's
// out of reach even when all the other trucks are at the heaviest one.
pub fn heavy_enough(
  open: [Candidate],
  needs: [Size],
  trucks: Size,
  weights: [Weight],
) -> List<Candidate> {
  var needed: i128 = 0
  for junction, need in needs { needed += i128(need) * i128(weights[junction]) }

  reached = open.map(candidate => weight_reached(candidate, weights))
  heaviest = reached.max() else return []
  var kept = List<Candidate>()
  for at, candidate in open {
    if i128(reached[at]) + i128(heaviest) * i128(trucks - 1) >= needed { kept.push(candidate) }
  }

  kept
}

fn weight_reached(candidate: Candidate, weights: [Weight]) -> Int {
  var total = 0
  for junction, weight in weights {
    if candidate.reach.has(junction) { total += weight }
  }

  total
}
