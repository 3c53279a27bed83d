// Finds the placement with the lowest worst time, by narrowing the range in which that time lies.
//
// Few junctions decide the answer, so the search only *watches* some. If no placement serves those
// within a target time, none serves the whole town. If one does, it's tried on the whole town, and
// the junctions that it's late for are watched from then on.
import bitset { BitSet }
import ./candidates { Candidate }
import ./cover
import ./gaps
import ./response { Coverage, Nearest, WorstCase, is_worst_case }
import ./town { Town }

// No placement of the fleet has a worst time below `lower_bound`.
pub data Plan { placement: List<Size>, worst: WorstCase, lower_bound: Int }

pub fn Plan.is_best(self) -> Bool { @worst.time <= @lower_bound }

// Returns the best plan, or the best so far once `should_stop` returns true. It fails with a
// `gaps.Gap` if no placement lets two trucks reach every junction.
pub fn find(town: Town, fleet: Int, should_stop: fn() -> Bool) -> Plan {
  claim if succeeds { is_worst_case(town, result.placement, result.worst) }

  start = with_spare_trucks(town, gaps.smallest_placement(town, fleet), fleet)
  worst = start.worst_case() else panic("two trucks in each area reach everything")
  var plan = Plan { placement: start.placement, worst, lower_bound: 0 }
  var watched: List<List<Int>> = [times_from_spots(town, worst.junction)]

  while not plan.is_best() {
    invariant is_worst_case(town, plan.placement, plan.worst)

    target = (plan.lower_bound + plan.worst.time - 1) / 2
    needs = List.filled(watched.size, Size(2))
    match cover.search(candidates_within(town, watched, target), needs, fleet, should_stop) {
      :stopped => break
      :impossible => plan.lower_bound = target + 1
      :found(spots) => {
        tried = with_spare_trucks(town, spots, fleet)
        if tried.worst_case() is some(case) and case.time < plan.worst.time {
          plan = Plan { ..plan, placement: tried.placement, worst: case }
        }

        for junction in late_junctions(tried.nearest, target) {
          watched.push(times_from_spots(town, junction))
        }
      }
    }
  }

  plan
}

// Returns the time from each parking spot to the junction.
fn times_from_spots(town: Town, junction: Size) -> List<Int> {
  times = town.times_to(junction)
  town.spots.map(spot => times[spot])
}

fn candidates_within(town: Town, watched: [List<Int>], target: Int) -> List<Candidate> {
  var candidates = town.spots.map(spot => Candidate { spot, reach: BitSet.new() })
  for junction, times in watched {
    for at, time in times {
      if time <= target { candidates[at].reach.add(junction) }
    }
  }

  candidates
}

// Adds the rest of the fleet to a placement, each truck at the spot that's served worst so far. It
// stops at two trucks for each spot, since a third never helps.
fn with_spare_trucks(town: Town, spots: [Size], fleet: Int) -> Coverage {
  claim result.is_true_of(town)

  var coverage = Coverage.new(town, spots)
  while coverage.placement.size < min(fleet, 2 * town.spots.size) {
    invariant coverage.is_true_of(town)

    nearest = coverage.nearest
    spot = town.spots.max_by(spot => (nearest[spot].first_time, nearest[spot].backup_time))
      else panic("there are only trucks if there's a spot")
    coverage.add_truck(town, spot)
  }

  coverage
}

// Returns the latest junction in each truck's district, if its backup misses the target. Those are
// spread over the town, so they tell the search more than the latest few overall would.
fn late_junctions(nearest: [Nearest], target: Int) -> List<Size> {
  var latest = Map<Size, Size>()
  for junction, pair in nearest {
    if pair.backup_time <= target { continue }
    edit so_far = latest.get_or_insert(pair.first, junction)
    if pair.backup_time > nearest[so_far].backup_time { so_far = junction }
  }

  latest.values()
}
