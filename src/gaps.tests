import ./model {
  all_times, best_time, closed_areas, fewest_trucks, random_town, town_of, worst_time,
}
import ./town { no_route }

test "every junction that no spot reaches is named" {
  // A driver can leave j0 and j3, but a truck can't get to them.
  town = town_of(4, [(0, 1, 1), (1, 2, 1), (3, 2, 1)], [1])
  expect smallest_placement(town, 9) fails Gap.unreachable([0, 3])
  expect smallest_placement(town_of(1, [], []), 2) fails Gap.unreachable([0])
}

test "each area that no road enters needs two trucks" {
  town = town_of(4, [(0, 1, 1), (1, 0, 1), (1, 2, 1), (3, 2, 1)], [2, 1, 3])
  expect smallest_placement(town, each(0..4)) fails Gap.too_few_trucks([[0, 1], [3]])
  expect smallest_placement(town, 4) == [1, 1, 3, 3]
}

test "there's a gap exactly when every placement leaves a junction out" (seed: u64) {
  town = random_town(seed, 6)
  times = all_times(town)
  for fleet in 0..=6 {
    placement = smallest_placement(town, fleet) catch gap {
      expect best_time(town, fleet) == no_route
      if gap is :unreachable(junctions) {
        for junction in 0..times.size {
          expect junctions.has(junction)
            == town.spots.all(spot => times[spot][junction] == no_route)
        }
      }

      continue
    }

    expect placement.size <= fleet and placement.all(spot => town.spots.has(spot))
    expect worst_time(times, placement) != no_route
  }
}

test "the areas are the model's, and two trucks for each is the smallest fleet" (seed: u64) {
  // Parking is allowed everywhere, so that no junction is cut off.
  drawn = random_town(seed, 6)
  town = Town.new(drawn.names, drawn.roads, List.filled_by(drawn.names.size, spot => Size(spot)))
  fewest = fewest_trucks(town)
  expect smallest_placement(town, fewest - 1) fails Gap.too_few_trucks(listed)
    and listed == closed_areas(town)
    and 2 * listed.size == fewest
  expect smallest_placement(town, fewest).size == fewest
}
