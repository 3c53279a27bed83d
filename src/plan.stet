// Finds the placement with the lowest worst time, by narrowing the range in which that time lies.
// Each round asks whether some target time can be met. src/watchlist.stet puts that as a question,
// and src/searches.stet answers it.
import ./gaps { has_placement }
import ./placement { Tally, fixed_trucks, is_allowed }
import ./response { Coverage, WorstCase, is_out_of_reach, is_worst_case, less_time_is_no_better }
import ./searches { Searcher, Tactics, tactics_for }
import ./town { Town }
import ./watchlist { Watched, late_junctions, question_within, spots_of, watch }

// No placement of the fleet has a worst time below `lower_bound`.
pub data Plan { placement: List<Size>, worst: WorstCase, lower_bound: Int }

pub fn Plan.is_best(self) -> Bool { @worst.time <= @lower_bound }

// Whether trucks are only left over once every spot is full or has at least two.
spec fn uses_fleet(town: Town, fleet: Int, placement: [Size]) -> Bool {
  placement.size >= fleet
    or every spot in town.spots { placement.count_of(spot) >= min(town.capacity(spot), 2) }
}

// Whether the plan keeps to the rules, its worst case is true, and no placement beats its bound.
pub spec fn Plan.is_true_of(self, town: Town, fleet: Int) -> Bool {
  is_allowed(town, fleet, @placement)
    and uses_fleet(town, fleet, @placement)
    and is_worst_case(town, @placement, @worst)
    and is_out_of_reach(town, fleet, @lower_bound - 1)
}

// Whether the plan is true, and no placement has a lower worst time.
pub spec fn Plan.is_unbeaten(self, town: Town, fleet: Int) -> Bool {
  @is_true_of(town, fleet) and is_out_of_reach(town, fleet, @worst.time - 1)
}

// Returns the best plan, or the best so far once `should_stop` returns true, as it then has to keep
// doing. It fails with a `gaps.Gap` if no placement lets two trucks reach every junction.
//
// It may use no clock or random numbers of its own, so that the same town gets the same plan.
// Only tests pass `forced`, to try either search on any fleet, or one with little patience.
pub fn find(town: Town, fleet: Int, should_stop: fn() -> Bool, forced: Tactics? = none) -> Plan
    uses nothing {
  claim succeeds == has_placement(town, fleet)
  claim if fails gap { gap.is_true_of(town, fleet) }
  claim if succeeds { is_allowed(town, fleet, result.placement) }
  claim if succeeds { uses_fleet(town, fleet, result.placement) }
  claim if succeeds { is_worst_case(town, result.placement, result.worst) }
  claim if succeeds { is_out_of_reach(town, fleet, result.lower_bound - 1) }
  claim if succeeds and result.is_best() { is_out_of_reach(town, fleet, result.worst.time - 1) }
  claim if succeeds and fleet == town.fixed_count() { result.is_best() }

  start = with_spare_trucks(town, gaps.smallest_placement(town, fleet), fleet)
  worst = start.worst_case() else panic("two trucks in each area reach everything")
  var plan = Plan { placement: start.placement, worst, lower_bound: 0 }
  fixed = fixed_trucks(town)
  var watched: List<Watched> = [watch(town, fixed, worst.junction)]

  free_trucks = fleet - fixed.size
  tactics = forced else tactics_for(free_trucks)
  var searcher = Searcher.new(tactics.method), aim = Aim { floor: 0, patience: tactics.patience }
  while not plan.is_best() {
    // The plan is true after every round, which is why the search can stop at any of them.
    invariant is_worst_case(town, plan.placement, plan.worst)
    invariant is_out_of_reach(town, fleet, plan.lower_bound - 1)

    target = aim.next_target(plan)
    question = question_within(town, fixed, watched, target)
    var steps = 0
    outcome = searcher.answer(question, free_trucks, () => {
      steps += 1
      steps > aim.patience or should_stop()
    })

    match outcome {
      :stopped => if should_stop() { break } else { aim.floor = target + 1 }
      :impossible => plan.lower_bound = target + 1
      :found(team) => {
        tried = with_spare_trucks(town, (copy fixed) + spots_of(town, team), fleet)
        if tried.worst_case() is some(case) and case.time < plan.worst.time {
          plan = Plan { ..plan, placement: tried.placement, worst: case }
        }

        for junction in late_junctions(tried.nearest, target) {
          watched.push(watch(town, fixed, junction))
        }
      }
    }
  }

  proof less_time_is_no_better(town, fleet, plan.lower_bound - 1, plan.worst.time - 1)
  plan.in_parking_order(town)
}

// Numbers the trucks in the order of their spots in the town's list.
fn Plan.in_parking_order(self, town: Town) -> Plan {
  claim is_permutation(result.placement, @placement)
  claim result.worst.time == @worst.time and result.lower_bound == @lower_bound
  claim if is_worst_case(town, @placement, @worst) {
    is_worst_case(town, result.placement, result.worst)
  }

  var positions = Map<Size, Size>(), placement = copy @placement
  for at, spot in town.spots { positions[spot] = at }
  placement.sort_by_int(spot => positions.get(spot) else panic("a truck waits at a spot"))
  Plan { ..self, placement, worst: @worst.renumbered(town, placement) }
}

// One hard target could use up all the time while better placements are still easy to find. So a
// target is put off after `patience` steps, and until the next pass, no target is below `floor`.
type Aim { floor: Int, patience: Int }

fn Aim.next_target(edit self, plan: Plan) -> Int {
  if @floor >= plan.worst.time {
    @floor = 0
    @patience *= 4
  }

  (max(@floor, plan.lower_bound) + plan.worst.time - 1) / 2
}

// Adds the rest of the fleet to a placement, each truck at the spot that's served worst so far. It
// stops once each spot is full or has two trucks, since a third never helps.
fn with_spare_trucks(town: Town, spots: [Size], fleet: Int) -> Coverage {
  proved require is_allowed(town, fleet, spots)
  claim result.is_true_of(town) and is_allowed(town, fleet, result.placement)
  claim uses_fleet(town, fleet, result.placement)

  var coverage = Coverage.new(town, spots), tally = Tally.of(spots)
  while coverage.placement.size < fleet {
    invariant tally.placement == coverage.placement and coverage.is_true_of(town)
    invariant is_allowed(town, fleet, coverage.placement)

    wanting = town.spots.filter(spot => tally.at(spot) < min(town.capacity(spot), 2))
    nearest = coverage.nearest
    spot = wanting.max_by(spot => (nearest[spot].first_time, nearest[spot].backup_time)) else break
    tally.add(spot)
    coverage.add_truck(town, spot)
  }

  coverage
}
