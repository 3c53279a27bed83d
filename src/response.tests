import ./testing/model { all_times, response_time, worst_time }
import ./testing/towns { random_town, town_of }

fn worst_of(town: Town, placement: [Size]) -> WorstCase? {
  Coverage.new(town, placement).worst_case()
}

test "the worst case loses the nearest truck" {
  ring = town_of(3, [(0, 1, 1), (1, 2, 10), (2, 0, 100)], [])
  expect worst_of(ring, [0, 1]) == WorstCase { time: 110, junction: 0, busy: 0, responder: 1 }
  expect worst_of(ring, [1, 0, 0]) == WorstCase { time: 11, junction: 2, busy: 0, responder: 1 }
}

test "two trucks at one spot back each other up" {
  expect worst_of(town_of(2, [(0, 1, 7)], []), [0, 0])
    == WorstCase { time: 7, junction: 1, busy: 0, responder: 1 }
}

test "of junctions that tie, the first in the file is named" {
  star = town_of(5, [(2, 4, 7), (2, 3, 7), (2, 1, 7), (2, 0, 6)], [])
  expect worst_of(star, [2, 2]) == WorstCase { time: 7, junction: 1, busy: 0, responder: 1 }
}

test "a junction that only one truck reaches has no worst time" {
  expect worst_of(town_of(2, [(0, 1, 7)], []), [0, 1]) is none
  expect worst_of(town_of(1, [], []), [0]) is none
}

test "the worst case matches the model's" (seed: u64, picks: List<u8>) {
  town = random_town(seed, 8)
  times = all_times(town)
  placement = picks.first_items(6).map(pick => Size(Int(pick) % town.names.size))
  expected = worst_time(times, placement)
  if worst_of(town, placement) is some(worst) {
    expect worst.time == expected and expected != no_route
    expect response_time(times, placement, worst.junction, worst.busy) == expected
    expect worst.responder != worst.busy
    expect times[placement[worst.responder]][worst.junction] == expected
  } else {
    expect expected == no_route
  }
}
