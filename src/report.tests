import random
import ./response { WorstCase }
import ./testing/drawn { draw_town, each_drawn_town }
import ./testing/model { fixed_of }
import ./testing/model_report { check_closed_report, check_report }
import ./testing/towns { Kind, of_kind, town_of }

test "a plan that's a thousandth of a minute from its bound isn't called best" {
  worst = WorstCase { time: 10_000, junction: 0, busy: 1, responder: 0 }
  expect of_plan(town_of(3, [], [2, 1]), 2, Plan { placement: [2, 1], worst, lower_bound: 9_999 })
    == """
      SEARCH CUT SHORT. A placement of 2 trucks may exist that beats this one,
      but none has a worst time below 9.999 min.
      To search for longer, raise --time-limit.

        truck 1 at j2
        truck 2 at j1

      Worst time:    10 min
      To junction:   j0
      Missing truck: truck 2 at j1
      Answered by:   truck 1 at j2

      """
}

test "wherever a search is cut short, its report is the model's" (seed: u64) {
  var rng = random.new(seed)
  town = each_drawn_town(edit rng, 8)
  for allowed in 0..12 {
    (found, _) = plan.find_within(town, 3, allowed) catch _ { return }

    expect check_report(town, 3, of_plan(town, 3, found)) == if found.is_best() { 0 } else { 3 }
  }
}

test "a town with limits gets the model's report, for any fleet" (seed: u64) {
  var rng = random.new(seed)
  town = of_kind(draw_town(edit rng, 6), each(Kind.capacities, :fixed_trucks, :both_limits), seed)
  for fleet in fixed_of(town).size..=9 {
    expect check_report(town, fleet, finished_report(town, fleet)) != 3
  }
}

test "wherever a search is cut short, closed spots stay empty and are listed" (seed: u64) {
  var rng = random.new(seed)
  everyday = each_drawn_town(edit rng, 8)
  closed = everyday.spots.filter(spot => everyday.fixed_at(spot) == 0 and rng.chance(0.4))
  if closed.is_empty() { return }

  var town = copy everyday
  town.close(closed)
  fleet = fixed_of(everyday).size + rng.below(5)
  for allowed in 0..12 {
    (found, _) = plan.find_within(town, fleet, allowed) catch gap {
      expect check_closed_report(everyday, fleet, closed, of_gap(town, fleet, gap)) == 1
      return
    }

    expect check_closed_report(everyday, fleet, closed, of_plan(town, fleet, found))
      == if found.is_best() { 0 } else { 3 }
  }
}

fn finished_report(town: Town, fleet: Int) -> Text {
  of_plan(town, fleet, plan.find(town, fleet, () => false)) catch gap { of_gap(town, fleet, gap) }
}

// Few of the random towns have several areas, so this tries every town of three junctions.
test "each town of three junctions gets the model's report" {
  pairs = [(0, 1), (1, 0), (0, 2), (2, 0), (1, 2), (2, 1)]
  for road_bits in 0..64 {
    for spot_bits in 0..8 {
      var roads = List<(Int, Int, Int)>()
      for at, (from, to) in pairs {
        if (road_bits >> at) % 2 == 1 { roads.push((from, to, 1000)) }
      }

      town = town_of(3, roads, [0, 1, 2].filter(spot => (spot_bits >> spot) % 2 == 1))
      for fleet in 0..=7 {
        expect check_report(town, fleet, finished_report(town, fleet)) != 3
      }
    }
  }
}
