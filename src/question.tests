// Random questions, and a slow way to answer them, for the tests of both searches.
import random { Rng }

pub fn draw_question(edit rng: Rng) -> Question {
  spots = List.filled_by(rng.between(0, 9), spot => Size(spot))
  density = [0.3, 0.5, 0.8][rng.below(3)]
  Question {
    demands: List.filled_by(rng.between(1, 12), _ => Demand {
      need: rng.between(0, 2),
      spots: BitSet.of(spots.filter(_ => rng.chance(density))),
    }),
    rooms: spots.map(_ => Room([0, 1, 1, 1, 2, Int.max_value()][rng.below(6)])),
  }
}

// Checks the outcome of a search that wasn't stopped.
pub fn expect_right(question: Question, trucks: Int, outcome: Outcome) {
  if can_meet(question, [], 0, trucks) {
    expect outcome is :found(team) and team.size <= trucks and meets(question, team)
  } else {
    expect outcome == :impossible
  }
}

pub fn meets(question: Question, team: [Size]) -> Bool {
  team.all(spot => team.count(other => other == spot) <= question.rooms[spot])
    and question.demands.all(demand => team.count(spot => demand.spots.has(spot)) >= demand.need)
}

// Tries every way to add up to `trucks` more spots, numbered `from` or higher.
fn can_meet(question: Question, team: [Size], from: Size, trucks: Int) -> Bool {
  if meets(question, team) { return true }
  if trucks == 0 { return false }
  for spot in from..question.rooms.size {
    if can_meet(question, team + [Size(spot)], spot, trucks - 1) { return true }
  }

  false
}
