// Why splitting the zones loses no team.
part of by_zone

spec fn truck_count(squads: [Squad]) -> Int { squads.sum(squad => Int(squad.trucks)) }

spec fn trucks_near(squads: [Squad], spots: BitSet) -> Int {
  squads.sum(squad => if squad.zone.spots.has_any(spots) { Int(squad.trucks) } else { 0 })
}

spec fn is_zoned(squads: [Squad], spot: Size) -> Bool {
  any squad in squads { squad.zone.spots.has(spot) }
}

// Whether each of the team's trucks is in some zone, and no zone has more than its squad.
spec fn keeps_to(team: [Size], squads: [Squad]) -> Bool {
  (every spot in team { is_zoned(squads, spot) })
    and every squad in squads { trucks_in(team, squad.zone.spots) <= squad.trucks }
}

spec fn is_hopeless(question: Question, squads: [Squad]) -> Bool {
  opaque

  every team: List<Size> { not (answers(team, question) and keeps_to(team, squads)) }
}

spec fn holds_at_most(spots: BitSet, rooms: [Room], most: Int) -> Bool {
  opaque

  every team: List<Size> {
    if fits(team, rooms) { trucks_in(team, spots) <= most }
  }
}

spec fn trucks_below(team: [Size], spots: BitSet, end: Int) -> Int {
  team.count(spot => spot < end and spots.has(spot))
}

spec fn holds_below(spots: BitSet, rooms: [Room], end: Int, most: Int) -> Bool {
  every team: List<Size> {
    if fits(team, rooms) { trucks_below(team, spots, end) <= most }
  }
}

proof fn one_more_spot(spots: BitSet, rooms: [Room], end: Int, most: Int, next: Size) {
  require holds_below(spots, rooms, end, most), next < rooms.size
  require every spot in end..next { not spots.has(spot) }
  claim holds_below(spots, rooms, next + 1, most + rooms[next])
}

proof fn zones_limit_trucks(team: [Size], squads: [Squad], spots: BitSet) {
  require every squad in squads { trucks_in(team, squad.zone.spots) <= squad.trucks }
  claim team.count(spot => spots.has(spot) and is_zoned(squads, spot)) <= trucks_near(squads, spots)
  decreases squads.size

  if squads.last() is some(last) {
    others = squads[..squads.size - 1]
    zones_limit_trucks(team, others, spots)
  }
}

proof fn too_few_are_near(question: Question, squads: [Squad], number: Size) {
  require number < question.demands.size
  require trucks_near(squads, question.demands[number].spots) < question.demands[number].need
  claim is_hopeless(question, squads)

  spots = question.demands[number].spots
  prove every team: List<Size> {
    if keeps_to(team, squads) { trucks_in(team, spots) <= trucks_near(squads, spots) }
  } by {
    zones_limit_trucks(team, squads, spots)
  }
}

spec fn is_split(whole: BitSet, near: BitSet, far: BitSet) -> Bool {
  every spot: Int {
    whole.has(spot) == (near.has(spot) or far.has(spot)) and not (near.has(spot) and far.has(spot))
  }
}

spec fn squad_of(zone: Frozen<Zone>, trucks: Size) -> [Squad] {
  if trucks > 0 { [Squad { zone, trucks }] } else { [] }
}

spec fn shared_out(
  squads: [Squad],
  pick: Size,
  near: Frozen<Zone>,
  far: Frozen<Zone>,
  sent: Size,
) -> [Squad] {
  opaque

  if pick >= squads.size or sent > squads[pick].trucks { return squads }
  squads.without(pick) + squad_of(near, squads[pick].trucks - sent) + squad_of(far, sent)
}

proof fn team_keeps_to_share(
  team: [Size],
  squads: [Squad],
  pick: Size,
  near: Frozen<Zone>,
  far: Frozen<Zone>,
  sent: Size,
) {
  require pick < squads.size, is_split(squads[pick].zone.spots, near.spots, far.spots)
  require keeps_to(team, squads), trucks_in(team, far.spots) <= sent
  require trucks_in(team, near.spots) <= squads[pick].trucks - sent
  claim keeps_to(team, shared_out(squads, pick, near, far, sent))

  kept = squad_of(near, squads[pick].trucks - sent)
  prove every spot in team {
    is_zoned(squads.without(pick), spot)
      or is_zoned(kept, spot)
      or is_zoned(squad_of(far, sent), spot)
  }
}

proof fn every_share_was_tried(
  question: Question,
  squads: [Squad],
  pick: Size,
  near: Frozen<Zone>,
  far: Frozen<Zone>,
  fewest: Size,
  most: Size,
) {
  require pick < squads.size, is_split(squads[pick].zone.spots, near.spots, far.spots)
  require fewest <= most <= squads[pick].trucks
  require fewest == 0 or holds_at_most(near.spots, question.rooms, squads[pick].trucks - fewest)
  require most == squads[pick].trucks or holds_at_most(far.spots, question.rooms, most)
  require every sent in fewest..=most {
    is_hopeless(question, shared_out(squads, pick, near, far, sent))
  }

  claim is_hopeless(question, squads)

  prove every team: List<Size> {
    if fits(team, question.rooms) and keeps_to(team, squads) { not answers(team, question) }
  } by {
    sent = max(trucks_in(team, far.spots), fewest)
    team_keeps_to_share(team, squads, pick, near, far, sent)
  }
}
