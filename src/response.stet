// How quickly a placement responds when one of its trucks is busy. A placement is a list with the
// junction at which each truck waits, and a truck is known by its position in that list.
part proofs/response

import ./placement { is_allowed }
import ./town { Town, no_route }

// While `busy` is on a job, `responder` is the quickest to `junction`, and takes `time`.
pub data WorstCase { time: Int, junction: Size, busy: Size, responder: Size }

// Whether a truck other than `busy` can reach the junction within `limit`.
pub spec fn has_responder(
  town: Town,
  placement: [Size],
  junction: Int,
  busy: Int,
  limit: Int,
) -> Bool {
  any truck in 0..placement.size {
    truck != busy and town.can_drive(placement[truck], junction, limit)
  }
}

// Whether every junction can be reached within `limit`, whichever truck is busy.
pub spec fn serves(town: Town, placement: [Size], limit: Int) -> Bool {
  placement.size > 0 and every junction in 0..town.names.size {
    every busy in 0..placement.size { has_responder(town, placement, junction, busy, limit) }
  }
}

// Whether no allowed placement reaches every junction within `limit`, whichever truck is busy.
pub spec fn is_out_of_reach(town: Town, fleet: Int, limit: Int) -> Bool {
  every rival: List<Size> {
    not (is_allowed(town, fleet, rival) and serves(town, rival, limit))
  }
}

// Whether nothing takes longer than the worst case says, the case that it names takes that long,
// and no junction that's earlier in the file does.
pub spec fn is_worst_case(town: Town, placement: [Size], worst: WorstCase) -> Bool {
  serves(town, placement, worst.time)
    and worst.junction < town.names.size
    and worst.busy < placement.size
    and worst.responder < placement.size
    and worst.responder != worst.busy
    and town.can_drive(placement[worst.responder], worst.junction, worst.time)
    and (every earlier in 0..worst.junction {
      every busy in 0..placement.size {
        has_responder(town, placement, earlier, busy, worst.time - 1)
      }
    })
    and every truck, spot in placement {
      truck == worst.busy or not town.can_drive(spot, worst.junction, worst.time - 1)
    }
}

// The two trucks that are nearest to a junction. When the first is busy, the backup comes.
pub data Nearest {
  first: Size = 0,
  first_time: Int = no_route,
  backup: Size = 0,
  backup_time: Int = no_route,
}

// A placement, and the nearest trucks to each junction.
pub type Coverage { pub readonly placement: List<Size>, pub readonly nearest: List<Nearest> }

pub spec fn Coverage.is_true_of(self, town: Town) -> Bool {
  @nearest.size == town.names.size
    and every junction, pair in @nearest { is_nearest(town, @placement, junction, pair) }
}

spec fn is_nearest(town: Town, placement: [Size], junction: Int, pair: Nearest) -> Bool {
  pair.first_time <= pair.backup_time
    and (pair.first_time == no_route
      or arrives(town, placement, pair.first, junction, pair.first_time))
    and (pair.backup_time == no_route
      or (pair.backup != pair.first
        and arrives(town, placement, pair.backup, junction, pair.backup_time)))
    and every truck, spot in placement {
      not town.can_drive(
        spot,
        junction,
        (if truck == pair.first { pair.first_time } else { pair.backup_time }) - 1,
      )
    }
}

spec fn arrives(town: Town, placement: [Size], truck: Size, junction: Int, time: Int) -> Bool {
  truck < placement.size and town.can_drive(placement[truck], junction, time)
}

pub fn Coverage.new(town: Town, placement: [Size]) -> Coverage {
  claim result.placement == placement and result.is_true_of(town)

  var coverage = Coverage { placement: [], nearest: List.filled(town.names.size, Nearest {}) }
  var times = List<Int>()
  for truck, spot in placement {
    // A spot may have a thousand fixed trucks, so a run of them shares its times.
    if truck == 0 or placement[truck - 1] != spot { times = town.times_from(spot) }
    coverage.add_timed(town, spot, times)
  }

  coverage
}

spec fn are_times_from(town: Town, spot: Size, times: [Int]) -> Bool {
  times.size == town.names.size and every goal, time in times {
    not town.can_drive(spot, goal, time - 1)
      and (time == no_route or town.can_drive(spot, goal, time))
  }
}

pub fn Coverage.add_truck(edit self, town: Town, spot: Size) {
  proved require @is_true_of(town)
  claim @placement == old @placement + [spot] and @is_true_of(town)

  @add_timed(town, spot, town.times_from(spot))
}

fn Coverage.add_timed(edit self, town: Town, spot: Size, times: [Int]) {
  proved require @is_true_of(town), are_times_from(town, spot, times)
  claim @placement == old @placement + [spot] and @is_true_of(town)

  truck = @placement.size
  for junction, time in times {
    @nearest[junction] = @nearest[junction].with_truck(truck, time)
  }

  @placement.push(spot)
}

// A tie goes to the earlier truck.
fn Nearest.with_truck(self, truck: Size, time: Int) -> Nearest {
  if time < @first_time {
    Nearest { first: truck, first_time: time, backup: @first, backup_time: @first_time }
  } else if time < @backup_time {
    Nearest { ..self, backup: truck, backup_time: time }
  } else {
    self
  }
}

// Returns none if there's a junction that fewer than two trucks can reach. Of several junctions
// that are equally slow, it names the first.
pub fn Coverage.worst_case(self) -> WorstCase? {
  claim every town: Town {
    if @is_true_of(town) and result is some(worst) { is_worst_case(town, @placement, worst) }
  }

  junction = @nearest.find_max_by(pair => pair.backup_time) else panic("a town has a junction")
  pair = @nearest[junction]
  if pair.backup_time == no_route { return none }
  WorstCase { time: pair.backup_time, junction, busy: pair.first, responder: pair.backup }
}

// Returns the same worst case for the same trucks, once they're numbered as in `placement`.
pub fn WorstCase.renumbered(self, town: Town, placement: [Size]) -> WorstCase {
  claim result.time == @time
  claim every before: List<Size> {
    if is_permutation(placement, before) and is_worst_case(town, before, self) {
      is_worst_case(town, placement, result)
    }
  }

  times = town.times_to(@junction)
  var pair = Nearest {}
  for truck, spot in placement { pair = pair.with_truck(truck, times[spot]) }

  if pair.backup_time != @time or @time == no_route { panic("the trucks are the same") }
  case = WorstCase { ..self, busy: pair.first, responder: pair.backup }
  proof worst_case_stays(town, placement, self, pair, case)
  case
}
