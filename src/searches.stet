// Two exhaustive searches answer a question, and this module picks between them.
//
// The search by zone is far quicker where many placements nearly tie, as they do along a ring road.
// But its work multiplies with each truck, and beyond a handful, some towns need the bounds that
// the search by spot has. Both find a team if there is one, though not always the same one.
import ./by_spot
import ./by_zone
import ./question { Outcome, Question, fits, has_team }

pub type Method = by_zone | by_spot

// Which search is asked about each target, and how many steps it gets at first.
pub data Tactics { method: Method, patience: Int }

// The search by spot takes longer steps, so it gets fewer.
pub table tactics_for(free_trucks: Int) -> Tactics {
  0..=5 => Tactics { method: :by_zone, patience: 100_000 }
  else  => Tactics { method: :by_spot, patience: 2_000 }
}

// A search, with what it keeps from one question to the next. The search by zone starts near its
// last team, since it has ruled out much of the rest.
pub type Searcher = by_zone(last_team: List<Size>) | by_spot

pub fn Searcher.new(method: Method) -> Searcher {
  match method {
    :by_zone => :by_zone([])
    :by_spot => :by_spot
  }
}

// Looks for a team of at most `trucks` that meets the demands.
pub fn Searcher.answer(
  edit self,
  question: Question,
  trucks: Int,
  should_stop: fn() -> Bool,
) -> Outcome {
  require trucks >= 0
  claim if result is :found(team) { team.size <= trucks and fits(team, question.rooms) }
  claim if result is :impossible { not has_team(question, trucks) }
  claim if trucks == 0 { result is not :stopped }

  match self {
    :by_spot => by_spot.search(question, trucks, should_stop)
    :by_zone(last_team) => {
      outcome = by_zone.search(question, trucks, last_team, should_stop)
      if outcome is :found(team) { self = :by_zone(team) }
      outcome
    }
  }
}
