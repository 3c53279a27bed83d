// The search asks one question many times: can this many trucks be placed so that each of some
// junctions has the trucks that it needs within a target time? This module has its terms. The
// junctions are numbered by their positions in `needs`, which says how many trucks each still
// lacks.
import bitset { BitSet }

// A parking spot, and the junctions that it reaches within the target time.
pub data Candidate { spot: Size, reach: BitSet }

// Returns what the junctions still need once a truck waits at `candidate`.
pub fn needs_after(needs: [Size], candidate: Candidate) -> List<Size> {
  List.filled_by(needs.size, junction => {
    need = needs[junction]
    if need > 0 and candidate.reach.has(junction) { need - 1 } else { need }
  })
}

// Leaves out the junctions that need nothing, and then each candidate that reaches no more than
// another does. Trucks may share a spot, so a truck can always move to that other one.
pub fn undominated(candidates: [Candidate], needs: [Size]) -> List<Candidate> {
  var needy = BitSet.new()
  for junction, need in needs {
    if need > 0 { needy.add(junction) }
  }

  var narrowed = copy candidates
  for edit candidate in narrowed { candidate.reach.retain_all(needy) }
  narrowed.sort_by_int(candidate => -candidate.reach.count())

  var kept = List<Candidate>()
  for candidate in take narrowed {
    if not kept.any(wider => wider.reach.has_all(candidate.reach)) { kept.push(candidate) }
  }

  kept
}
