// Closes the spots that are named with --close.
import ./placement { keeps_limits }
import ./town { Town }

pub type Refusal = not_a_spot(name: Text) | has_fixed_trucks(name: Text)

pub fn Refusal.explain(self) -> Text {
  match self {
    :not_a_spot(name) => "--close: \"{name}\" isn't a spot in parking.csv"
    :has_fixed_trucks(name) =>
      "--close: \"{name}\" has a fixed truck. To close it, clear its \"fixed\" cell in parking.csv"
  }
}

spec fn names_a_spot(town: Town, name: Str) -> Bool {
  any spot in town.spots { town.names[spot] == name.trim() }
}

spec fn is_asked_for(spot_name: Str, names: [Text]) -> Bool {
  any name in names { spot_name == name.trim() }
}

spec fn Refusal.is_true_of(self, town: Town, names: [Text]) -> Bool {
  match self {
    :not_a_spot(name) => names.first_where(each => not names_a_spot(town, each)) == name
    :has_fixed_trucks(name) => (every each in names { names_a_spot(town, each) })
      and is_asked_for(name, names)
      and any spot in town.spots { town.names[spot] == name and town.fixed_at(spot) > 0 }
  }
}

// Whether every name is a spot's, and the town is the everyday one with just those spots closed.
pub spec fn is_closed_as_named(town: Town, everyday: Town, names: [Text]) -> Bool {
  (every name in names { names_a_spot(everyday, name) })
    and town.closed == everyday.spots.filter(spot => is_asked_for(everyday.names[spot], names))
    and town.is_closed_from(everyday, town.closed)
}

pub fn close_named(edit town: Town, names: [Text]) {
  proved require town.closed.is_empty()
  claim if succeeds { is_closed_as_named(town, old town, names) }
  claim if succeeds { town.fixed_count() == (old town).fixed_count() }

  // Nothing is refused without a true reason.
  claim if fails refusal { refusal.is_true_of(old town, names) }

  wanted = Set.of(names.map(name => copy name.trim()))
  prove every spot in town.spots {
    wanted.has(town.names[spot]) == is_asked_for(town.names[spot], names)
  }

  spots = town.spots.filter(spot => wanted.has(town.names[spot]))
  prove spots == town.spots.filter(spot => is_asked_for(town.names[spot], names))
  found = Set.of(spots.map(spot => copy town.names[spot]))
  prove every name in names { found.has(name.trim()) == names_a_spot(town, name) }
  if names.first_where(name => not found.has(name.trim())) is some(unknown) {
    fail Refusal.not_a_spot(unknown)
  }

  // Fixed trucks have to stay, and none may wait at a closed spot, so no plan would be right.
  if spots.first_where(spot => town.fixed_at(spot) > 0) is some(held) {
    fail Refusal.has_fixed_trucks(town.names[held])
  }

  town.close(spots)
}

// The harm, in the dispatcher's terms: no truck waits at a place with a name that she gave, and
// each of those names is in the list that ends her report.
pub proof fn no_name_is_ignored(town: Town, everyday: Town, names: [Text], trucks: [Size]) {
  require is_closed_as_named(town, everyday, names), keeps_limits(town, trucks)
  claim every name in names {
    every spot in trucks { town.names[spot] != name.trim() }
  }

  claim every name in names {
    any spot in town.closed { town.names[spot] == name.trim() }
  }
}

// Closing rules out just the placements that use a closed spot. It frees no fixed truck.
pub proof fn other_limits_stay(town: Town, everyday: Town, names: [Text], trucks: [Size]) {
  require is_closed_as_named(town, everyday, names)
  claim keeps_limits(town, trucks)
    == (keeps_limits(everyday, trucks) and every spot in town.closed { not trucks.has(spot) })
}
