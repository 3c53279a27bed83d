import ./testing/model { all_times }
import ./testing/towns { random_town, town_of }

test "a one-way road is only driven one way" {
  ring = town_of(4, [(0, 1, 1), (1, 2, 10), (2, 0, 100), (2, 3, 5)], [])
  expect ring.times_from(0) == [0, 1, 11, 16]
  expect ring.lower_bounds_to(0) == [0, 110, 100, no_route]
}

test "a route may take longer than any one road can" {
  line = town_of(3, [(0, 1, 4_000_000_000), (1, 2, 4_000_000_000)], [])
  expect line.times_from(0) == [0, 4_000_000_000, 8_000_000_000]
}

test "travel times and routes match the model's" (seed: u64) {
  town = random_town(seed, 10)
  expected = all_times(town)
  for junction in 0..town.names.size {
    expect town.times_from(junction) == expected[junction]
    expect town.lower_bounds_to(junction) == expected.map(times => times[junction])
    expect town.times_to(junction) == expected.map(times => times[junction])
    expect town.reached(:forward, [junction]) == expected[junction].map(time => time != no_route)
    expect town.reached(:backward, [junction]) == expected.map(times => times[junction] != no_route)
  }
}
