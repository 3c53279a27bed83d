import random
import ./question { draw_question, expect_right, meets }

// Each junction of a ring needs two trucks, among the `reach` spots that start with its own.
fn ring(size: Size, reach: Size) -> Question {
  demands = List.filled_by(size, first => Demand {
    need: 2,
    spots: BitSet.of(List.filled_by(reach, step => Size((first + step) % size))),
  })

  Question { demands, rooms: List.filled(size, Room(1)) }
}

test "a search that's stopped doesn't say that there's no team" {
  expect search(ring(3, 2), 3, [], () => true) == :stopped
}

test "a ring is settled in few steps, though billions of teams nearly do" {
  var steps = 0
  outcome = search(ring(300, 119), 5, [], () => {
    steps += 1
    steps > 100_000
  })

  expect outcome == :impossible
  expect search(ring(300, 120), 5, [], () => false) is :found(team) and meets(ring(300, 120), team)
}

test "the search agrees with trying every team, whatever the hint" (seed: u64) {
  var rng = random.new(seed)
  question = draw_question(edit rng)
  hint = List.filled_by(question.rooms.size, spot => Size(spot)).filter(_ => rng.chance(0.3))
  for trucks in 0..=5 {
    expect_right(question, trucks, search(question, trucks, hint, () => false))
  }
}
