// The one question that a plan asks again and again: can this many trucks be placed so that each of
// some junctions has the trucks that it needs within a target time? src/by_zone.stet and
// src/by_spot.stet both answer it.
//
// A question knows nothing of the town. A spot is known by its position in the town's list, and a
// *team* has such a position for each truck.
import bitset { BitSet }

// How many more trucks may wait at a spot.
pub type Room = Int where it >= 0

// A junction needs this many trucks at these spots, which reach it within the target time.
pub data Demand { need: Size, spots: BitSet } where need <= 2

pub data Question { demands: List<Demand>, rooms: List<Room> }

// A search that's stopped says nothing about whether there's a team.
pub type Outcome = found(team: List<Size>) | impossible | stopped

pub spec fn fits(team: [Size], rooms: [Room]) -> Bool {
  every spot in team { spot < rooms.size and team.count_of(spot) <= rooms[spot] }
}

pub spec fn trucks_in(team: [Size], spots: BitSet) -> Int { team.count(spot => spots.has(spot)) }

pub spec fn answers(team: [Size], question: Question) -> Bool {
  fits(team, question.rooms)
    and every demand in question.demands { trucks_in(team, demand.spots) >= demand.need }
}

pub spec fn has_team(question: Question, trucks: Int) -> Bool {
  any team: List<Size> { team.size <= trucks and answers(team, question) }
}
