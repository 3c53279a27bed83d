// Finds the placement with the lowest worst time, by narrowing the range in which that time lies.
//
// Few junctions decide the answer, so the search only *watches* some. If no placement serves those
// within a target time, none serves the whole town. If one does, it's tried on the whole town, and
// the junctions that it's late for are watched from then on. Fixed trucks stay out of the search,
// and only lower what the junctions need.
part proofs/plan

import bitset { BitSet }
import ./by_spot
import ./by_zone
import ./gaps { has_placement }
import ./placement {
  Tally, are_fixed, fixed_are_included, fixed_trucks, is_allowed, keeps_limits, others,
}
import ./question { Demand, Outcome, Question, Room, fits, has_team, trucks_in }
import ./response { Coverage, Nearest, WorstCase, is_worst_case, serves }
import ./town { Town }

// No placement of the fleet has a worst time below `lower_bound`.
pub data Plan { placement: List<Size>, worst: WorstCase, lower_bound: Int }

pub fn Plan.is_best(self) -> Bool { @worst.time <= @lower_bound }

// Whether trucks are only left over once every spot is full or has at least two.
spec fn uses_fleet(town: Town, fleet: Int, placement: [Size]) -> Bool {
  placement.size >= fleet
    or every spot in town.spots { placement.count_of(spot) >= min(town.capacity(spot), 2) }
}

// Whether no allowed placement reaches every junction within `limit`, whichever truck is busy.
spec fn is_out_of_reach(town: Town, fleet: Int, limit: Int) -> Bool {
  every rival: List<Size> {
    not (is_allowed(town, fleet, rival) and serves(town, rival, limit))
  }
}

// Whether the plan keeps to the rules, its worst case is true, and no placement beats its bound.
pub spec fn Plan.is_true_of(self, town: Town, fleet: Int) -> Bool {
  is_allowed(town, fleet, @placement)
    and uses_fleet(town, fleet, @placement)
    and is_worst_case(town, @placement, @worst)
    and is_out_of_reach(town, fleet, @lower_bound - 1)
}

// Whether the plan is true, and no placement has a lower worst time.
pub spec fn Plan.is_unbeaten(self, town: Town, fleet: Int) -> Bool {
  @is_true_of(town, fleet) and is_out_of_reach(town, fleet, @worst.time - 1)
}

// A junction, and the time to it from each parking spot and each fixed truck.
type Watched { junction: Size, times: List<Int>, fixed_times: List<Int> }

spec fn Watched.is_true_of(self, town: Town, fixed: [Size]) -> Bool {
  @junction < town.names.size
    and @times.size == town.spots.size
    and @fixed_times.size == fixed.size
    and (every at, time in @times { not town.can_drive(town.spots[at], @junction, time - 1) })
    and every at, time in @fixed_times { not town.can_drive(fixed[at], @junction, time - 1) }
}

// Returns how many trucks the junction needs within the target, besides the fixed ones.
fn Watched.need(self, target: Int) -> Size {
  max(2 - @fixed_times.count(time => time <= target), 0)
}

// Which exhaustive search is asked about each target, and how many steps it gets at first.
pub data Tactics { method: Method, patience: Int }
pub type Method = by_zone | by_spot

// Zones are far quicker where many placements nearly tie. But their work multiplies with each
// truck, and beyond a handful, some towns need the bounds that the search by spot has. Its steps
// are longer.
table tactics_for(free_trucks: Int) -> Tactics {
  0..=5 => Tactics { method: :by_zone, patience: 100_000 }
  else  => Tactics { method: :by_spot, patience: 2_000 }
}

// Returns the best plan, or the best so far once `should_stop` returns true, as it then has to keep
// doing. It fails with a `gaps.Gap` if no placement lets two trucks reach every junction.
//
// It may use no clock or random numbers of its own, so that the same town gets the same plan.
pub fn find(town: Town, fleet: Int, should_stop: fn() -> Bool, chosen: Tactics? = none) -> Plan
    uses nothing {
  claim succeeds == has_placement(town, fleet)
  claim if fails gap { gap.is_true_of(town, fleet) }
  claim if succeeds { is_allowed(town, fleet, result.placement) }
  claim if succeeds { uses_fleet(town, fleet, result.placement) }
  claim if succeeds { is_worst_case(town, result.placement, result.worst) }
  claim if succeeds { is_out_of_reach(town, fleet, result.lower_bound - 1) }
  claim if succeeds and result.is_best() { is_out_of_reach(town, fleet, result.worst.time - 1) }
  claim if succeeds and fleet == town.fixed_count() { result.is_best() }

  start = with_spare_trucks(town, gaps.smallest_placement(town, fleet), fleet)
  worst = start.worst_case() else panic("two trucks in each area reach everything")
  var plan = Plan { placement: start.placement, worst, lower_bound: 0 }
  fixed = fixed_trucks(town)
  var watched: List<Watched> = [watch(town, fixed, worst.junction)]

  tactics = chosen else tactics_for(fleet - fixed.size)
  var aim = Aim { floor: 0, patience: tactics.patience }, last_team = List<Size>()
  while not plan.is_best() {
    // The plan is true after every round, which is why the search can stop at any of them.
    invariant is_worst_case(town, plan.placement, plan.worst)
    invariant is_out_of_reach(town, fleet, plan.lower_bound - 1)

    target = aim.next_target(plan)
    var steps = 0
    outcome = try_target(
      town,
      fleet,
      fixed,
      watched,
      target,
      tactics.method,
      edit last_team,
      () => {
        steps += 1
        steps > aim.patience or should_stop()
      },
    )

    match outcome {
      :stopped => if should_stop() { break } else { aim.floor = target + 1 }
      :impossible => plan.lower_bound = target + 1
      :found(spots) => {
        tried = with_spare_trucks(town, (copy fixed) + spots, fleet)
        if tried.worst_case() is some(case) and case.time < plan.worst.time {
          plan = Plan { ..plan, placement: tried.placement, worst: case }
        }

        for junction in late_junctions(tried.nearest, target) {
          watched.push(watch(town, fixed, junction))
        }
      }
    }
  }

  proof less_time_is_no_better(town, fleet, plan.lower_bound - 1, plan.worst.time - 1)
  plan.in_parking_order(town)
}

// Looks for spots at which the trucks that aren't fixed serve the watched junctions within the
// target. The search by zone starts near its last team, since it has ruled out much of the rest.
fn try_target(
  town: Town,
  fleet: Int,
  fixed: [Size],
  watched: [Watched],
  target: Int,
  method: Method,
  edit last_team: List<Size>,
  should_stop: fn() -> Bool,
) -> Outcome {
  proved require are_fixed(town, fixed), every each in watched { each.is_true_of(town, fixed) }
  claim if result is :found(spots) {
    spots.size <= fleet - fixed.size and fit_beside_fixed(town, spots)
  }

  claim if result is :impossible { is_out_of_reach(town, fleet, target) }
  claim if fleet == fixed.size { result is not :stopped }

  question = question_within(town, watched, target)
  proof rivals_are_teams(town, fleet, fixed, watched, question, target)
  outcome = match method {
    :by_spot => by_spot.search(question, fleet - fixed.size, should_stop)
    :by_zone => by_zone.search(question, fleet - fixed.size, last_team, should_stop)
  }

  :found(team) = outcome else return outcome
  last_team = team
  :found(without_third_trucks(town, team.map(at => town.spots[at])))
}

// The search by zone parks every truck, even one that it doesn't need. A third at a spot never
// helps, so it's left out, to be placed as a spare.
fn without_third_trucks(town: Town, spots: [Size]) -> List<Size> {
  proved require fit_beside_fixed(town, spots)
  claim result.size <= spots.size and fit_beside_fixed(town, result)

  var kept = Tally.of([])
  for done, spot in spots {
    invariant every each: Size {
      kept.placement.count_of(each) <= spots[..done].count_of(each)
    }

    if town.fixed_at(spot) + kept.at(spot) < 2 { kept.add(spot) }
  }

  kept.placement
}

// Numbers the trucks in the order of their spots in the town's list.
fn Plan.in_parking_order(self, town: Town) -> Plan {
  claim is_permutation(result.placement, @placement)
  claim result.worst.time == @worst.time and result.lower_bound == @lower_bound
  claim if is_worst_case(town, @placement, @worst) {
    is_worst_case(town, result.placement, result.worst)
  }

  var positions = Map<Size, Size>(), placement = copy @placement
  for at, spot in town.spots { positions[spot] = at }
  placement.sort_by_int(spot => positions.get(spot) else panic("a truck waits at a spot"))
  Plan { ..self, placement, worst: @worst.renumbered(town, placement) }
}

// One hard target could use up all the time while better placements are still easy to find. So a
// target is put off after `patience` steps, and until the next pass, no target is below `floor`.
type Aim { floor: Int, patience: Int }

fn Aim.next_target(edit self, plan: Plan) -> Int {
  if @floor >= plan.worst.time {
    @floor = 0
    @patience *= 4
  }

  (max(@floor, plan.lower_bound) + plan.worst.time - 1) / 2
}

fn watch(town: Town, fixed: [Size], junction: Size) -> Watched {
  require junction < town.names.size
  claim result.is_true_of(town, fixed)

  times = town.lower_bounds_to(junction)
  Watched {
    junction,
    times: town.spots.map(spot => times[spot]),
    fixed_times: fixed.map(spot => times[spot]),
  }
}

fn room_at(town: Town, spot: Size) -> Room { town.capacity(spot) - town.fixed_at(spot) }

fn question_within(town: Town, watched: [Watched], target: Int) -> Question {
  claim are_rooms(town, result.rooms) and are_demands(result.demands, watched, target)

  Question {
    demands: watched.map(each => each.demand(target)),
    rooms: town.spots.map(spot => room_at(town, spot)),
  }
}

fn Watched.demand(self, target: Int) -> Demand {
  claim is_demand(result, self, target)

  Demand { need: @need(target), spots: positions_within(@times, target) }
}

// Every question takes a pass over all the watched times, so this packs them without a branch.
fn positions_within(times: [Int], target: Int) -> BitSet {
  claim every at, time in times { time > target or result.has(at) }

  BitSet.of_words(List.filled_by(times.size.ceil_div(64), word => {
    bits_within(times[64 * word..min(64 * word + 64, times.size)], target)
  }))
}

fn bits_within(times: [Int], target: Int) -> u64 {
  require times.size <= 64
  claim every at, time in times { time > target or (result >> at) & 1 == 1 }

  var bits: u64 = 0
  for at, time in times {
    invariant every done in 0..at { times[done] > target or (bits >> done) & 1 == 1 }

    bits |= u64(Int(time <= target)) << at
  }

  bits
}

// Adds the rest of the fleet to a placement, each truck at the spot that's served worst so far. It
// stops once each spot is full or has two trucks, since a third never helps.
fn with_spare_trucks(town: Town, spots: [Size], fleet: Int) -> Coverage {
  proved require is_allowed(town, fleet, spots)
  claim result.is_true_of(town) and is_allowed(town, fleet, result.placement)
  claim uses_fleet(town, fleet, result.placement)

  var coverage = Coverage.new(town, spots), tally = Tally.of(spots)
  while coverage.placement.size < fleet {
    invariant tally.placement == coverage.placement and coverage.is_true_of(town)
    invariant is_allowed(town, fleet, coverage.placement)

    wanting = town.spots.filter(spot => tally.at(spot) < min(town.capacity(spot), 2))
    nearest = coverage.nearest
    spot = wanting.max_by(spot => (nearest[spot].first_time, nearest[spot].backup_time)) else break
    tally.add(spot)
    coverage.add_truck(town, spot)
  }

  coverage
}

// Returns the latest junction in each truck's district, if its backup misses the target. Those are
// spread over the town, so they tell the search more than the latest few overall would.
fn late_junctions(nearest: [Nearest], target: Int) -> List<Size> {
  var latest = Map<Size, Size>()
  for junction, pair in nearest {
    if pair.backup_time <= target { continue }
    edit so_far = latest.get_or_insert(pair.first, junction)
    if pair.backup_time > nearest[so_far].backup_time { so_far = junction }
  }

  latest.values()
}
