import random

fn meets(question: Question, team: [Size]) -> Bool {
  team.all(spot => team.count(other => other == spot) <= question.rooms[spot])
    and question.demands.all(demand => team.count(spot => demand.spots.has(spot)) >= demand.need)
}

// Tries every way to add up to `trucks` more spots, numbered `from` or higher.
fn can_meet(question: Question, team: [Size], from: Size, trucks: Int) -> Bool {
  if meets(question, team) { return true }
  if trucks == 0 { return false }
  for spot in from..question.rooms.size {
    if can_meet(question, team + [Size(spot)], spot, trucks - 1) { return true }
  }

  false
}

// Each junction of a ring needs two trucks, among the `reach` spots that start with its own.
fn ring(size: Size, reach: Size) -> Question {
  demands = List.filled_by(size, first => Demand {
    need: 2,
    spots: BitSet.of(List.filled_by(reach, step => Size((first + step) % size))),
  })

  Question { demands, rooms: List.filled(size, Room(1)), hint: [] }
}

test "a search that's stopped doesn't say that there's no team" {
  expect search(ring(3, 2), 3, () => true) == :stopped
}

test "a ring is settled in few steps, though billions of teams nearly do" {
  var steps = 0
  outcome = search(ring(300, 119), 5, () => {
    steps += 1
    steps > 100_000
  })

  expect outcome == :impossible
  expect search(ring(300, 120), 5, () => false) is :found(team) and meets(ring(300, 120), team)
}

test "the search agrees with trying every team, whatever the hint" (seed: u64) {
  var rng = random.new(seed)
  spots = List.filled_by(rng.between(0, 9), spot => Size(spot))
  density = [0.3, 0.5, 0.8][rng.below(3)]
  question = Question {
    demands: List.filled_by(rng.between(1, 12), _ => Demand {
      need: rng.between(0, 2),
      spots: BitSet.of(spots.filter(_ => rng.chance(density))),
    }),
    rooms: spots.map(_ => Room([0, 1, 1, 1, 2, Int.max_value()][rng.below(6)])),
    hint: spots.filter(_ => rng.chance(0.3)),
  }

  for trucks in 0..=5 {
    outcome = search(question, trucks, () => false)
    if can_meet(question, [], 0, trucks) {
      expect outcome is :found(team) and team.size <= trucks and meets(question, team)
    } else {
      expect outcome == :impossible
    }
  }
}
