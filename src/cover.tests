import bitset { BitSet }
import random

// The candidates' spots are 0, 1 and so on.
fn candidates_of(reaches: [List<Size>]) -> List<Candidate> {
  List.filled_by(reaches.size, spot => Candidate { spot, reach: BitSet.of(reaches[spot]) })
}

fn meets(all: [Candidate], needs: [Size], spots: [Size]) -> Bool {
  for junction, need in needs {
    if spots.count(spot => all[spot].reach.has(junction)) < need { return false }
  }

  true
}

// Tries every way to add up to `trucks` more spots, numbered `from` or higher.
fn can_meet(all: [Candidate], needs: [Size], spots: [Size], from: Size, trucks: Int) -> Bool {
  if meets(all, needs, spots) { return true }
  if trucks == 0 { return false }
  for spot in from..all.size {
    if can_meet(all, needs, spots + [Size(spot)], spot, trucks - 1) { return true }
  }

  false
}

test "three trucks that overlap do the work of two pairs" {
  triangle = candidates_of([[0, 1], [1, 2], [0, 2]])
  expect search(triangle, [2, 2, 2], 3, () => false) is :found(spots)
    and spots.sorted() == [0, 1, 2]
  expect search(triangle, [2, 2, 2], 2, () => false) == :impossible
}

test "a spot may be used twice" {
  expect search(candidates_of([[0], [1]]), [2, 0], 2, () => false) == :found([0, 0])
}

test "a search that's stopped doesn't say that there's no answer" {
  expect search(candidates_of([[0]]), [2], 2, () => true) == :stopped
}

test "the search agrees with trying every choice" (seed: u64) {
  var rng = random.new(seed), reaches = List<List<Size>>(), needs = List<Size>()
  for _ in 0..rng.between(1, 12) { needs.push(rng.between(0, 2)) }
  for _ in 0..rng.between(0, 9) {
    var reach = List<Size>()
    for junction in 0..needs.size {
      if rng.chance(0.4) { reach.push(junction) }
    }

    reaches.push(reach)
  }

  all = candidates_of(reaches)
  for trucks in 0..=5 {
    outcome = search(all, needs, trucks, () => false)
    if can_meet(all, needs, [], 0, trucks) {
      expect outcome is :found(spots) and spots.size <= trucks and meets(all, needs, spots)
    } else {
      expect outcome == :impossible
    }
  }
}
