import ./testing/model {
  all_times, areas_of, best_time, fewest_trucks, junctions_with_room_for, worst_time,
}
import ./testing/towns { each_random_town, limited, random_town, town_of }
import ./town { Limits, no_route }

test "every junction that no spot reaches is named" {
  // A driver can leave j0 and j3, but a truck can't get to them.
  town = town_of(4, [(0, 1, 1), (1, 2, 1), (3, 2, 1)], [1])
  expect smallest_placement(town, 9) fails Gap.too_little_room(Shortages {
    unreachable: [0, 3],
    one_truck: [],
  })

  expect smallest_placement(town_of(1, [], []), 2) fails Gap.too_little_room(Shortages {
    unreachable: [0],
    one_truck: [],
  })
}

test "a lay-by's truck counts once, however many routes it has" {
  diamond = town_of(4, [(0, 1, 1), (0, 2, 1), (1, 3, 1), (2, 3, 1), (3, 0, 1)], [0, 3])
  expect smallest_placement(
    limited(diamond, [Limits { capacity: 1 }, Limits { capacity: 0 }]),
    9,
  ) fails Gap.too_little_room(Shortages { unreachable: [], one_truck: [0, 1, 2, 3] })
  expect smallest_placement(limited(diamond, [Limits { capacity: 1 }, Limits {}]), 9) == [0, 3]
}

test "each area that no road enters needs two trucks" {
  town = town_of(4, [(0, 1, 1), (1, 0, 1), (1, 2, 1), (3, 2, 1)], [2, 1, 3])
  expect smallest_placement(town, each(0..4)) fails Gap.too_few_trucks(4, [[0, 1], [3]])
  expect smallest_placement(town, 4) == [1, 1, 3, 3]
}

test "a fixed truck only helps the area that it's in, and only as one of its two" {
  town = town_of(4, [(0, 1, 1), (1, 0, 1), (1, 2, 1), (3, 2, 1)], [2, 1, 3])
  fixed = limited(town, [Limits { fixed: 1 }, Limits { fixed: 3 }, Limits { fixed: 1 }])
  expect smallest_placement(fixed, 5) fails Gap.too_few_trucks(6, [[0, 1], [3]])
  expect smallest_placement(fixed, 6) == [2, 1, 1, 1, 3, 3]
}

test "there's a gap exactly when every placement leaves a junction out" (seed: u64) {
  town = each_random_town(seed, 6)
  times = all_times(town)
  for fleet in 0..=6 {
    placement = smallest_placement(town, fleet) catch gap {
      expect best_time(town, fleet) == no_route
      if gap is :too_little_room(lists) {
        expect lists.unreachable == junctions_with_room_for(town, 0)
        expect lists.one_truck == junctions_with_room_for(town, 1)
      }

      continue
    }

    expect placement.size <= fleet and placement.all(spot => town.spots.has(spot))
    expect worst_time(times, placement) != no_route
  }
}

test "the areas are the model's, and two trucks for each is the smallest fleet" (seed: u64) {
  // Parking is allowed everywhere, so that no junction is cut off.
  drawn = random_town(seed, 6)
  town =
    Town.new(drawn.names, drawn.roads, List.filled_by(drawn.names.size, spot => Size(spot)), Map())
  fewest = fewest_trucks(town)
  expect smallest_placement(town, fewest - 1) fails Gap.too_few_trucks(least, listed)
    and least == fewest
    and listed == areas_of(town)
    and 2 * listed.size == fewest
  expect smallest_placement(town, fewest).size == fewest
}
