// How quickly a placement responds when one of its trucks is busy. A placement is a list with the
// junction at which each truck waits, and a truck is known by its position in that list.
import ./town { Town, no_route }

// The two trucks that are nearest to a junction. When the first is busy, the backup comes.
pub data Nearest {
  first: Size = 0,
  first_time: Int = no_route,
  backup: Size = 0,
  backup_time: Int = no_route,
}

// While `busy` is on a job, `responder` is the quickest to `junction`, and takes `time`.
pub data WorstCase { time: Int, junction: Size, busy: Size, responder: Size }

// Takes one more truck into account, given its time to each junction. A tie goes to the earlier
// truck.
pub fn add_truck(edit nearest: [Nearest], truck: Size, times: [Int]) {
  require times.size == nearest.size

  for junction, time in times {
    before = nearest[junction]
    if time < before.first_time {
      nearest[junction] = Nearest {
        first: truck,
        first_time: time,
        backup: before.first,
        backup_time: before.first_time,
      }
    } else if time < before.backup_time {
      nearest[junction] = Nearest { ..before, backup: truck, backup_time: time }
    }
  }
}

pub fn nearest_trucks(town: Town, placement: [Size]) -> List<Nearest> {
  var nearest = List.filled(town.names.size, Nearest {})
  for truck, spot in placement { add_truck(edit nearest, truck, town.times_from(spot)) }
  nearest
}

// Returns none if there's a junction that fewer than two trucks can reach. Of several junctions
// that are equally slow, it names the first.
pub fn worst_case(nearest: [Nearest]) -> WorstCase? {
  junction = nearest.find_max_by(pair => pair.backup_time) else panic("a town has a junction")
  pair = nearest[junction]
  if pair.backup_time == no_route { return none }
  WorstCase { time: pair.backup_time, junction, busy: pair.first, responder: pair.backup }
}
