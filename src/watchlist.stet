// Puts a target time for the town as a question, and reads the team that answers it as spots.
//
// Few junctions decide the answer, so a question only has those that are *watched*. If no placement
// serves those within a target time, none serves the whole town. If one does, it's tried on the
// whole town, and the junctions that it's late for are watched from then on. Fixed trucks stay out
// of the question, and only lower what the junctions need.
part proofs/watchlist

import bitset { BitSet }
import ./placement { Tally, are_fixed, fixed_are_included, is_allowed, others }
import ./question { Demand, Question, Room, fits, has_team, trucks_in }
import ./response { Nearest, is_out_of_reach, serves }
import ./town { Town }

// A junction, and the time to it from each parking spot and each fixed truck.
pub type Watched { junction: Size, times: List<Int>, fixed_times: List<Int> }

pub spec fn Watched.is_true_of(self, town: Town, fixed: [Size]) -> Bool {
  @junction < town.names.size
    and @times.size == town.spots.size
    and @fixed_times.size == fixed.size
    and (every at, time in @times { not town.can_drive(town.spots[at], @junction, time - 1) })
    and every at, time in @fixed_times { not town.can_drive(fixed[at], @junction, time - 1) }
}

pub fn watch(town: Town, fixed: [Size], junction: Size) -> Watched {
  require junction < town.names.size
  claim result.is_true_of(town, fixed)

  times = town.lower_bounds_to(junction)
  Watched {
    junction,
    times: town.spots.map(spot => times[spot]),
    fixed_times: fixed.map(spot => times[spot]),
  }
}

// Returns the latest junction in each truck's district, if its backup misses the target. Those are
// spread over the town, so they tell the search more than the latest few overall would.
pub fn late_junctions(nearest: [Nearest], target: Int) -> List<Size> {
  var latest = Map<Size, Size>()
  for junction, pair in nearest {
    if pair.backup_time <= target { continue }
    edit so_far = latest.get_or_insert(pair.first, junction)
    if pair.backup_time > nearest[so_far].backup_time { so_far = junction }
  }

  latest.values()
}

pub spec fn are_rooms(town: Town, rooms: [Room]) -> Bool {
  rooms.size == town.spots.size
    and every at, spot in town.spots { rooms[at] == town.capacity(spot) - town.fixed_at(spot) }
}

// Asks whether the trucks that aren't fixed can serve the watched junctions within the target.
pub fn question_within(town: Town, fixed: [Size], watched: [Watched], target: Int) -> Question {
  proved require are_fixed(town, fixed), every each in watched { each.is_true_of(town, fixed) }
  claim are_rooms(town, result.rooms) and are_demands(result.demands, watched, target)
  claim every fleet: Int {
    has_team(result, fleet - fixed.size) or is_out_of_reach(town, fleet, target)
  }

  question = Question {
    demands: watched.map(each => each.demand(target)),
    rooms: town.spots.map(spot => room_at(town, spot)),
  }

  prove every fleet: Int {
    has_team(question, fleet - fixed.size) or is_out_of_reach(town, fleet, target)
  } by {
    rivals_are_teams(town, fleet, fixed, watched, question, target)
  }

  question
}

fn room_at(town: Town, spot: Size) -> Room { town.capacity(spot) - town.fixed_at(spot) }

// Returns how many trucks the junction needs within the target, besides the fixed ones.
fn Watched.need(self, target: Int) -> Size {
  max(2 - @fixed_times.count(time => time <= target), 0)
}

fn Watched.demand(self, target: Int) -> Demand {
  claim is_demand(result, self, target)

  Demand { need: @need(target), spots: positions_within(@times, target) }
}

// Every question takes a pass over all the watched times, so this packs them without a branch.
fn positions_within(times: [Int], target: Int) -> BitSet {
  claim every at, time in times { time > target or result.has(at) }

  BitSet.of_words(List.filled_by(times.size.ceil_div(64), word => {
    bits_within(times[64 * word..min(64 * word + 64, times.size)], target)
  }))
}

fn bits_within(times: [Int], target: Int) -> u64 {
  require times.size <= 64
  claim every at, time in times { time > target or (result >> at) & 1 == 1 }

  var bits: u64 = 0
  for at, time in times { bits |= u64(Int(time <= target)) << at }

  bits
}

// Whether these trucks can wait at their spots beside the fixed ones.
pub spec fn fit_beside_fixed(town: Town, free: [Size]) -> Bool {
  every spot in free {
    town.spots.has(spot) and free.count_of(spot) <= town.capacity(spot) - town.fixed_at(spot)
  }
}

// Returns the junctions at which a team's trucks wait.
pub fn spots_of(town: Town, team: [Size]) -> List<Size> {
  proved require any rooms: List<Room> { are_rooms(town, rooms) and fits(team, rooms) }
  claim result.size <= team.size and fit_beside_fixed(town, result)

  without_third_trucks(town, team.map(at => town.spots[at]))
}

// A search may park a truck that it doesn't need. A third at a spot never helps, so it's left out,
// to be placed as a spare.
fn without_third_trucks(town: Town, spots: [Size]) -> List<Size> {
  proved require fit_beside_fixed(town, spots)
  claim result.size <= spots.size and fit_beside_fixed(town, result)

  var kept = Tally.of([])
  for done, spot in spots {
    invariant every each: Size {
      kept.placement.count_of(each) <= spots[..done].count_of(each)
    }

    if town.fixed_at(spot) + kept.at(spot) < 2 { kept.add(spot) }
  }

  kept.placement
}
