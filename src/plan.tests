import ./searches { Method }
import ./testing/model { all_times, best_time, expect_placed, response_time, worst_time }
import ./testing/towns { each_random_town, limited, town_of }
import ./town { Limits, no_route }

// Checks all that a plan says, apart from its lower bound.
fn expect_sound(town: Town, fleet: Size, plan: Plan) {
  times = all_times(town)
  expect_placed(town, fleet, plan.placement)
  expect plan.worst.time == worst_time(times, plan.placement) and plan.worst.time != no_route
  expect plan.worst.time
    == response_time(times, plan.placement, plan.worst.junction, plan.worst.busy)
}

// Returns the plan of a search that's told to stop once it has asked `allowed` times, and whether
// it came to that.
pub fn find_within(town: Town, fleet: Int, allowed: Int, tactics: Tactics? = none) -> (Plan, Bool) {
  var asked = 0
  plan = find(town, fleet, () => {
    asked += 1
    asked > allowed
  }, tactics)

  (plan, asked > allowed)
}

// Small fleets are only searched by zone, so the tests that draw towns ask for each method.
fn each_method() -> Tactics { Tactics { method: each(Method.all), patience: 2_000 } }

test "trucks wait where they can drive out quickly, not where they're quick to reach" {
  town = town_of(3, [(0, 2, 50), (2, 0, 1), (1, 2, 1), (2, 1, 50), (1, 0, 1), (0, 1, 50)], [0, 1])
  plan = find(town, 2, () => false)
  expect plan.placement == [1, 1] and plan.worst.time == 1 and plan.is_best()
}

test "a fleet of any size is planned" {
  town = town_of(3, [(0, 1, 5), (1, 2, 3), (2, 0, 9)], [0, 1])
  plan = find(town, 1 << 50, () => false)
  expect plan.placement.sorted() == [0, 0, 1, 1] and plan.worst.time == 3 and plan.is_best()
}

test "spots that are no time apart still get two trucks each" {
  town = town_of(2, [(0, 1, 0), (1, 0, 0)], [0, 1])
  expect find(town, 5, () => false).placement.sorted() == [0, 0, 1, 1]
}

test "a pair is split where the best spot only takes one" {
  town = town_of(3, [(0, 1, 1), (1, 0, 1), (1, 2, 2), (2, 1, 2)], [0, 1, 2])
  expect find(town, 2, () => false).placement == [1, 1]
  lay_by = limited(town, [Limits { capacity: 1 }, Limits { capacity: 1 }, Limits { capacity: 0 }])
  plan = find(lay_by, each(2, 3, Int.max_value()), () => false)
  expect plan.placement == [0, 1] and plan.worst.time == 3 and plan.is_best()
}

test "trucks are numbered in the order of the spots, and the lower number is the nearer" {
  // Both spots are 5 from j1.
  town = town_of(3, [(0, 1, 5), (2, 1, 5)], [2, 0])
  plan = find(town, 4, () => false)
  expect plan.placement == [2, 2, 0, 0]
  expect (plan.worst.junction, plan.worst.busy, plan.worst.responder) == (1, 0, 1)
}

test "no placement beats a finished search" (seed: u64) {
  town = each_random_town(seed, 9)
  tactics = each_method()
  for fleet in 0..=5 {
    best = best_time(town, fleet)
    plan = find(town, fleet, () => false, tactics) catch _ {
      expect best == no_route
      continue
    }

    expect_sound(town, fleet, plan)
    expect plan.is_best() and plan.worst.time == best and plan.lower_bound == best
  }
}

test "the two methods agree on towns that are too large for the model" (seed: u64) {
  town = each_random_town(seed, 90)
  for fleet in 2..=6 {
    by_spot = find(town, fleet, () => false, Tactics {
      method: :by_spot,
      patience: 2_000,
    }) catch _ {
      continue
    }

    by_zone = find(town, fleet, () => false, Tactics { method: :by_zone, patience: 2_000 })
    expect_placed(town, fleet, by_zone.placement)
    expect by_spot.is_best() and by_zone.is_best() and by_zone.worst.time == by_spot.worst.time
  }
}

test "a target that's put off is come back to" (seed: u64) {
  town = each_random_town(seed, 9)
  best = best_time(town, 4)
  if best == no_route { return }
  plan = find(town, 4, () => false, Tactics { ..each_method(), patience: 1 })
  expect_sound(town, 4, plan)
  expect plan.is_best() and plan.worst.time == best
}

test "wherever a search is cut short, what it says is true" (seed: u64) {
  town = each_random_town(seed, 9)
  best = best_time(town, 4)
  if best == no_route { return }
  tactics = each_method()
  for allowed in 0..20 {
    (plan, was_stopped) = find_within(town, 4, allowed, tactics)
    expect_sound(town, 4, plan)
    expect plan.lower_bound <= best
    expect if plan.is_best() { plan.worst.time == best } else { was_stopped }
  }
}

test "a best placement is the same, however near the time limit came" (seed: u64) {
  town = each_random_town(seed, 9)
  tactics = each_method()
  for fleet in 2..=5 {
    unhurried = find(town, fleet, () => false, tactics) catch _ { continue }
    var allowed = 0
    loop {
      (plan, was_stopped) = find_within(town, fleet, allowed, tactics)
      if plan.is_best() { expect plan == unhurried }
      if not was_stopped { break }
      allowed += 1
    }
  }
}
