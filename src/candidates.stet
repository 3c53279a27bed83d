// The layout in which src/by_spot.stet keeps a question, and the shortcuts that this allows. Each
// spot is a *candidate*. A junction is known by the position of its demand, and `needs` says how
// many trucks each still lacks.
part proofs/candidates

import bitset { BitSet }
import ./question { Room }

// A spot, the junctions that it reaches within the target time, and its room.
pub data Candidate { spot: Size, reach: BitSet, room: Room }

pub spec fn are_distinct(open: [Candidate]) -> Bool {
  open.all_distinct(candidate => candidate.spot)
}

// Whether `wider` reaches every junction in need that `narrower` does.
pub spec fn dominates(wider: Candidate, narrower: Candidate, needs: [Size]) -> Bool {
  every junction in 0..needs.size {
    if needs[junction] > 0 and narrower.reach.has(junction) { wider.reach.has(junction) }
  }
}

// Whether the two are one spot, and agree on the junctions in need that it reaches.
pub spec fn is_same_spot(one: Candidate, other: Candidate, needs: [Size]) -> Bool {
  one.spot == other.spot and every junction in 0..needs.size {
    if needs[junction] > 0 { one.reach.has(junction) == other.reach.has(junction) }
  }
}

// Whether `open` has this candidate's spot, with room for `count` trucks.
pub spec fn offers(open: [Candidate], wanted: Candidate, count: Int, needs: [Size]) -> Bool {
  any candidate in open {
    is_same_spot(candidate, wanted, needs) and count <= candidate.room
  }
}

pub spec fn trucks_at(team: [Candidate], spot: Size) -> Int {
  team.count(member => member.spot == spot)
}

// Whether `team`, which has a candidate for each of its trucks, fits and meets every need.
pub spec fn is_answer(team: [Candidate], open: [Candidate], needs: [Size], trucks: Int) -> Bool {
  team.size <= trucks
    and (every member in team { offers(open, member, trucks_at(team, member.spot), needs) })
    and every junction in 0..needs.size {
      team.count(member => member.reach.has(junction)) >= needs[junction]
    }
}

pub spec fn has_answer(open: [Candidate], needs: [Size], trucks: Int) -> Bool {
  any team: List<Candidate> { is_answer(team, open, needs, trucks) }
}

pub spec fn can_hold(open: [Candidate], spot: Size, count: Int) -> Bool {
  any candidate in open { candidate.spot == spot and count <= candidate.room }
}

// The candidates, once a truck waits at the one at position `pick`.
pub spec fn after_truck(open: [Candidate], pick: Int) -> [Candidate] {
  if pick < 0 or pick >= open.size or open[pick].room == 0 { return open }
  open.with_item_at(pick, Candidate { ..open[pick], room: open[pick].room - 1 })
}

pub spec fn remaining(needs: [Size], candidate: Candidate) -> [Size] {
  range_list(0, needs.size).map(junction => {
    if needs[junction] > 0 and candidate.reach.has(junction) {
      Size(needs[junction] - 1)
    } else {
      needs[junction]
    }
  })
}

// Returns what the junctions still need once a truck waits at `candidate`.
pub fn needs_after(needs: [Size], candidate: Candidate) -> List<Size> {
  claim result == remaining(needs, candidate)

  List.filled_by(needs.size, junction => {
    need = needs[junction]
    if need > 0 and candidate.reach.has(junction) { need - 1 } else { need }
  })
}

// Leaves out the junctions that need nothing, the spots that are full, and then each candidate that
// others outdo.
pub fn undominated(candidates: [Candidate], needs: [Size], trucks: Int) -> List<Candidate> {
  proved require are_distinct(candidates)
  claim if has_answer(candidates, needs, trucks) { has_answer(result, needs, trucks) }
  claim are_distinct(result)
  claim every each in result { each.room > 0 and can_hold(candidates, each.spot, each.room) }

  needy = needing_more_than(needs, 0)
  var narrowed = copy candidates
  for edit candidate in narrowed { candidate.reach.retain_all(needy) }

  narrowed.sort_by_int(candidate => -candidate.reach.count())
  without_outdone(narrowed, needs, trucks)
}

fn needing_more_than(needs: [Size], count: Int) -> BitSet {
  claim every junction, need in needs {
    if need > count { result.has(junction) }
  }

  var junctions = BitSet.new()
  for junction, need in needs {
    if need > count { junctions.add(junction) }
  }

  junctions
}

// Each candidate is compared with those before it, so the widest should come first.
fn without_outdone(take open: List<Candidate>, needs: [Size], trucks: Int) -> List<Candidate> {
  proved require are_distinct(open)
  claim if has_answer(old open, needs, trucks) { has_answer(result, needs, trucks) }
  claim are_distinct(result) and every each in result { each.room > 0 and is_among(old open, each) }

  spec all = open
  needing_several = needing_more_than(needs, 1)
  largest_need = needs.max() else 0
  var kept = List<Candidate>()
  for at, candidate in take open {
    invariant every each in kept { each.room > 0 and is_among(all[..at], each) }

    // Each one that's been dropped is full, or is outdone by ones that stay.
    invariant every i in 0..at { is_kept_or_spare(kept, all[i], needs) }

    most = if candidate.reach.has_any(needing_several) { largest_need } else { 1 }
    if candidate.room > 0 and not outdo(kept, candidate, most) { kept.push(candidate) }
  }

  proof outdone_ones_are_unused(all, kept, needs, trucks)
  kept
}

// Whether one or two of `kept` reach all that the candidate does, and have room for the `most`
// trucks that those junctions need. A truck at the candidate can then move to one of them, unless
// they're full, and then it isn't needed.
fn outdo(kept: [Candidate], candidate: Candidate, most: Size) -> Bool {
  proved require are_distinct(kept)
  claim every needs: List<Size> {
    if result and needs_at_most(candidate, needs, most) { is_outdone(kept, candidate, needs) }
  }

  at = kept.find_where(wider => wider.reach.has_all(candidate.reach)) else return false
  lacking = most - kept[at].room
  lacking <= 0
    or kept[at + 1..].any(wider => wider.room >= lacking and wider.reach.has_all(candidate.reach))
}

pub type Weight = u32

// Leaves out the candidates that can't be part of an answer, whatever the weights are. Between
// them, the trucks have to reach the weight of all the needs. So a candidate is no use if that's
// out of reach even when all the other trucks fill the heaviest ones.
pub fn heavy_enough(
  open: [Candidate],
  needs: [Size],
  trucks: Int,
  weights: [Weight],
) -> List<Candidate> {
  require weights.size == needs.size
  claim if has_answer(open, needs, trucks) { has_answer(result, needs, trucks) }
  claim every candidate in result { open.has(candidate) }
  claim if are_distinct(open) { are_distinct(result) }

  needed = weight_needed(needs, weights)
  reached = open.map(candidate => weight_reached(candidate.reach, weights))

  // Each truck counts for `par` at most, and `extra` is all that the heavier candidates can add.
  par = last_truck_weight(open, reached, trucks)
  var extra: i128 = 0
  for at, candidate in open {
    invariant extra == surplus(open[..at], weights, par)

    if reached[at] > par { extra += i128(reached[at] - par) * candidate.room }
  }

  var kept = List<Candidate>()
  for at, candidate in open {
    invariant every each in kept { open[..at].has(each) }

    if min(reached[at], par) + i128(par) * (trucks - 1) + extra >= needed { kept.push(candidate) }
  }

  proof light_ones_are_unused(open, kept, needs, trucks, weights, par)
  kept
}

// Returns the weight that the last truck reaches if they fill the heaviest candidates first, or 0
// if it finds no room.
fn last_truck_weight(open: [Candidate], reached: [Int], trucks: Int) -> Int {
  claim result == 0 or reached.has(result)

  var order = List.filled_by(open.size, at => at), left = trucks
  order.sort_by_int(at => -reached[at])
  for at in order {
    if open[at].room >= left { return reached[at] }
    left -= open[at].room
  }

  0
}

fn weight_needed(needs: [Size], weights: [Weight]) -> Int {
  require weights.size == needs.size
  claim result == load(needs, weights, needs.size)

  var total = 0
  for junction, need in needs { total += need * weights[junction] }

  total
}

fn weight_reached(reach: BitSet, weights: [Weight]) -> Int {
  claim result == lift(reach, weights, weights.size)

  var total = 0
  for junction, weight in weights {
    if reach.has(junction) { total += weight }
  }

  total
}
