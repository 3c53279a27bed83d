// Answers a question for a handful of trucks. It doesn't try one spot after another, but gives each
// truck a *zone* of spots, and splits the zones until any spots in them would do. So it rules out
// thousands of like placements at once, as it has to where a ring road makes many nearly tie.
part proofs/by_zone

import bitset { BitSet }
import ./question { Demand, Outcome, Question, Room, answers, fits, has_team, trucks_in }

// Some spots, how many there are, and how many of them help with each demand that's still open.
// The counts only steer the search, and nothing is ruled out on their word.
type Zone { spots: BitSet, size: Int, helpers: List<Int> }

// This many trucks wait somewhere in the zone.
type Squad { zone: Frozen<Zone>, trucks: Size }

// Looks for a team of at most `trucks` that meets the demands. Teams like `hint` are tried first.
pub fn search(
  question: Question,
  trucks: Size,
  hint: [Size],
  should_stop: fn() -> Bool,
) -> Outcome {
  claim if result is :found(team) { team.size <= trucks and fits(team, question.rooms) }
  claim if result is :impossible { not has_team(question, trucks) }
  claim if trucks == 0 { result is not :stopped }

  if question.demands.all(demand => demand.need == 0) { return :found([]) }
  if question.demands.any(demand => demand.need > trucks) { return :impossible }

  spots = spots_with_room(question.rooms)
  helpers = question.demands.map(demand => Int(spots.count_shared(demand.spots)))
  zone = Frozen.of(Zone { size: spots.count(), spots, helpers })
  fleet = Squad { zone, trucks: room_in(zone.spots, question.rooms, trucks) }
  all_demands = List.filled_by(question.demands.size, at => Size(at))
  narrow(question, [fleet], all_demands, hint, should_stop)
}

// Looks for a team with each squad in its zone. The demands that aren't listed are sure to be met.
fn narrow(
  question: Question,
  squads: [Squad],
  demands: [Size],
  hint: [Size],
  should_stop: fn() -> Bool,
) -> Outcome {
  claim if result is :found(team) {
    team.size <= truck_count(squads) and fits(team, question.rooms)
  }

  claim if result is :impossible { is_hopeless(question, squads) }

  if should_stop() { return :stopped }
  (open, some(riskiest)) =
    still_open(question, squads, demands) else return :found(park(squads, question.rooms))
  demand = question.demands[riskiest]
  if most_trucks_at(squads, demand.spots) < demand.need {
    proof too_few_are_near(question, squads, riskiest)
    return :impossible
  }

  // One squad's zone is split by that demand, and its trucks are shared out in every way.
  pick = likeliest_squad(squads, riskiest)
  trucks = squads[pick].trucks
  (near, far) = squads[pick].zone.split(question.demands, riskiest, open)
  fewest = trucks - room_in(near.spots, question.rooms, trucks)
  most = room_in(far.spots, question.rooms, trucks)
  shares = nearest_first(fewest, most, hint.count(spot => far.spots.has(spot)))
  for done, sent in shares {
    invariant every each in shares[..done] {
      is_hopeless(question, shared_out(squads, pick, near, far, each))
    }

    outcome = narrow(question, share_out(squads, pick, near, far, sent), open, hint, should_stop)
    if outcome is not :impossible { return outcome }
  }

  proof every_share_was_tried(question, squads, pick, near, far, fewest, most)
  :impossible
}

fn spots_with_room(rooms: [Room]) -> BitSet {
  claim every spot, room in rooms { room == 0 or result.has(spot) }

  var spots = BitSet.new()
  for spot, room in rooms {
    if room > 0 { spots.add(spot) }
  }

  spots
}

// Returns how many of the trucks fit at these spots.
fn room_in(spots: BitSet, rooms: [Room], trucks: Size) -> Size {
  claim result <= trucks
  claim result == trucks or holds_at_most(spots, rooms, result)

  var fitting: Size = 0, from = 0
  while spots.first_from(from) is some(spot) {
    // No team has more than `fitting` trucks at the spots that have been passed.
    invariant fitting <= trucks and holds_below(spots, rooms, from, fitting)

    if rooms[spot] >= trucks - fitting { return trucks }
    proof one_more_spot(spots, rooms, from, fitting, spot)
    fitting += rooms[spot]
    from = spot + 1
  }

  fitting
}

fn most_trucks_at(squads: [Squad], spots: BitSet) -> Int {
  claim result == trucks_near(squads, spots)

  squads.sum(squad => if squad.zone.spots.has_any(spots) { Int(squad.trucks) } else { 0 })
}

// Returns the spots that help with the demand numbered `divider`, and those that don't.
fn Zone.split(
  self,
  demands: [Demand],
  divider: Size,
  open: [Size],
) -> (Frozen<Zone>, Frozen<Zone>) {
  claim is_split(@spots, result.0.spots, result.1.spots)

  var near = copy self, far = copy self
  near.spots.retain_all(demands[divider].spots)
  far.spots.remove_all(demands[divider].spots)
  near.size = @helpers[divider]
  far.size -= near.size
  for demand in open {
    if @helpers[demand] == @size {
      near.helpers[demand] = near.size
    } else if @helpers[demand] > 0 {
      near.helpers[demand] = near.spots.count_shared(demands[demand].spots)
    }

    far.helpers[demand] -= near.helpers[demand]
  }

  (Frozen.of(near), Frozen.of(far))
}

// Returns the numbers from `low` to `high`, in order of how near they are to `wanted`.
fn nearest_first(low: Size, high: Size, wanted: Int) -> List<Size> {
  require low <= high
  claim every number in result { number <= high }
  claim every number in low..=high { result.has(number) }

  var numbers = List<Size>()
  for number in low..high + 1 { numbers.push(number) }

  numbers.sort_by(number => (number - wanted).abs())
  numbers
}

// Sends some of the picked squad's trucks to the far zone, and the rest to the near one.
fn share_out(
  squads: [Squad],
  pick: Size,
  near: Frozen<Zone>,
  far: Frozen<Zone>,
  sent: Size,
) -> List<Squad> {
  require pick < squads.size, sent <= squads[pick].trucks
  claim identical(result[..], shared_out(squads, pick, near, far, sent))
  claim truck_count(result) == truck_count(squads)

  var next = copy squads
  kept = next.remove(pick).trucks - sent
  if kept > 0 { next.push(Squad { zone: near, trucks: kept }) }
  if sent > 0 { next.push(Squad { zone: far, trucks: sent }) }
  next
}

// Puts each truck at the first spot in its zone that has room.
fn park(squads: [Squad], rooms: [Room]) -> List<Size> {
  claim result.size == truck_count(squads) and fits(result, rooms)

  var team = List<Size>()
  for done, squad in squads {
    spots = squad.zone.spots.list()
    for parked in 0..squad.trucks {
      invariant team.size == truck_count(squads[..done]) + parked and fits(team, rooms)

      free = spots.first_where(spot => team.count(other => other == spot) < rooms[spot])
      team.push(free else panic("a zone has room for its squad"))
    }
  }

  team
}

// Returns those of the demands that aren't sure to be met, and the one that's most at risk.
fn still_open(question: Question, squads: [Squad], demands: [Size]) -> (List<Size>, Size?) {
  var open = List<Size>(), riskiest: Size? = none, highest = 0.0
  for demand in demands {
    risk = risk_of(squads, demand, question.demands[demand].need)
    if risk > 0.0 { open.push(demand) }
    if risk > highest { (riskiest, highest) = (demand, risk) }
  }

  (open, riskiest)
}

// Returns the chance that a demand isn't met if each truck picks a spot in its zone at random. A
// demand with no truck to spare leaves no choice, so 1 is added to put it first.
fn risk_of(squads: [Squad], demand: Size, need: Size) -> F64 {
  var lacks_one = F64(Int(need == 1)), lacks_two = F64(Int(need == 2)), spare = -need
  for squad in squads {
    if squad.zone.helpers[demand] == 0 { continue }
    chance = squad.zone.chance(demand)
    spare += squad.trucks
    for _ in 0..squad.trucks {
      lacks_one = lacks_one * (1.0 - chance) + lacks_two * chance
      lacks_two *= 1.0 - chance
    }
  }

  risk = lacks_one + lacks_two
  if risk > 0.0 and spare <= 0 { risk + 1.0 } else { risk }
}

fn Zone.chance(self, demand: Size) -> F64 { F64(@helpers[demand]) / F64(@size) }

// Of the squads that aren't sure to help with the demand, returns the one that's likeliest to.
fn likeliest_squad(squads: [Squad], demand: Size) -> Size {
  squads.find_max_by(squad => (squad.zone.chance(demand) < 1.0, squad.zone.chance(demand)))
    else panic("some squad may help")
}
