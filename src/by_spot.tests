import random
import ./question { draw_question, expect_right }

// The candidates' spots are 0, 1 and so on.
fn candidates_of(reaches: [List<Size>], room: Int = Int.max_value()) -> List<Candidate> {
  List.filled_by(reaches.size, spot => Candidate { spot, reach: BitSet.of(reaches[spot]), room })
}

fn meets(all: [Candidate], needs: [Size], spots: [Size]) -> Bool {
  for junction, need in needs {
    if spots.count(spot => all[spot].reach.has(junction)) < need { return false }
  }

  all.all(candidate => spots.count(spot => spot == candidate.spot) <= candidate.room)
}

// Tries every way to add up to `trucks` more spots, numbered `from` or higher.
fn can_meet(all: [Candidate], needs: [Size], spots: [Size], from: Size, trucks: Int) -> Bool {
  if meets(all, needs, spots) { return true }
  if trucks == 0 { return false }
  for spot in from..all.size {
    if can_meet(all, needs, spots + [Size(spot)], spot, trucks - 1) { return true }
  }

  false
}

test "three trucks that overlap do the work of two pairs" {
  triangle = candidates_of([[0, 1], [1, 2], [0, 2]])
  expect settle(triangle, [2, 2, 2], 3, () => false) is :found(spots)
    and spots.sorted() == [0, 1, 2]
  expect settle(triangle, [2, 2, 2], 2, () => false) == :impossible
}

test "a spot may be used twice" {
  expect settle(candidates_of([[0], [1]]), [2, 0], 2, () => false) == :found([0, 0])
}

test "a spot with room for one truck doesn't push out the narrower one that backs it up" {
  lay_bys = candidates_of([[0, 1], [0], [1]], room: 1)
  expect settle(lay_bys, [2, 2], 3, () => false) is :found(spots) and spots.sorted() == [0, 1, 2]
  expect settle(lay_bys, [2, 2], 2, () => false) == :impossible
  expect settle(candidates_of([[0]], room: 0), [1], 2, () => false) == :impossible
}

test "two spots with room for one truck outdo a narrower one" {
  lay_bys = candidates_of([[0], [0, 1], [0, 2]], room: 1)
  expect undominated(lay_bys, [2, 2, 2], 3).map(candidate => candidate.spot) == [1, 2]
}

test "a search that's stopped doesn't say that there's no answer" {
  expect settle(candidates_of([[0]]), [2], 2, () => true) == :stopped
}

test "the search agrees with trying every choice" (seed: u64) {
  var rng = random.new(seed), reaches = List<List<Size>>(), needs = List<Size>()
  for _ in 0..rng.between(1, 12) { needs.push(rng.between(0, 2)) }
  for _ in 0..rng.between(0, 9) {
    var reach = List<Size>()
    for junction in 0..needs.size {
      if rng.chance(0.4) { reach.push(junction) }
    }

    reaches.push(reach)
  }

  var all = candidates_of(reaches)
  expect_exhaustive(all, needs)
  for edit candidate in all { candidate.room = [0, 1, 1, 1, 2, 9][rng.below(6)] }
  expect_exhaustive(all, needs)
}

fn expect_exhaustive(all: [Candidate], needs: [Size]) {
  for trucks in 0..=5 {
    outcome = settle(all, needs, trucks, () => false)
    if can_meet(all, needs, [], 0, trucks) {
      expect outcome is :found(spots) and spots.size <= trucks and meets(all, needs, spots)
    } else {
      expect outcome == :impossible
    }
  }
}

test "the answer to a question agrees with trying every team" (seed: u64) {
  var rng = random.new(seed)
  question = draw_question(edit rng)
  for trucks in 0..=5 {
    expect_right(question, trucks, search(question, trucks, () => false))
  }
}

test "the advice shows at once that a ring of 99 needs more than 98 trucks" {
  ring = candidates_of(List.filled_by(99, at => List.filled_by(2, step => Size((at + step) % 99))))
  needs = List.filled(99, Size(2))
  advice = relaxation.advise(ring, needs, 98, () => false)
  expect heavy_enough(ring, needs, 98, advice.weights).is_empty()
  expect settle(ring, needs, 99, () => false) is :found(spots) and meets(ring, needs, spots)
}

test "the advice shows at once that lay-bys can't take the pairs that would do" {
  // Each of 30 districts has a spot that reaches both its junctions, and one for each alone.
  var reaches = List<List<Size>>()
  for first in 0..60 by 2 { reaches.extend([[first, first + 1], [first], [first + 1]]) }
  lay_bys = candidates_of(reaches, room: 1)
  needs = List.filled(60, Size(2))
  advice = relaxation.advise(lay_bys, needs, 89, () => false)
  expect heavy_enough(lay_bys, needs, 89, advice.weights).is_empty()
  expect settle(lay_bys, needs, 90, () => false) is :found(spots) and meets(lay_bys, needs, spots)
}

test "the search goes on where only fractions of trucks would do" {
  two_triangles = candidates_of([[0, 1], [1, 2], [0, 2], [3, 4], [4, 5], [3, 5]])
  needs = List.filled(6, Size(1))
  expect relaxation.advise(two_triangles, needs, 3, () => false).shares.all(share => share == 0.5)
  expect settle(two_triangles, needs, 3, () => false) == :impossible
}

test "no weights rule out a candidate that an answer uses" (weights: [u32; 3]) {
  all = candidates_of([[0, 1], [1, 2], [0, 2], [0]], room: each(1, 2, 9))
  kept = heavy_enough(all, [2, 2, 2], 3, weights).map(candidate => candidate.spot)
  expect kept.first_items(3) == [0, 1, 2]
}
