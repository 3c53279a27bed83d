// Closes the spots that are named with --close.
import ./town { Town }

pub type Refusal = not_a_spot(name: Text) | has_fixed_trucks(name: Text)

pub fn Refusal.explain(self) -> Text {
  match self {
    :not_a_spot(name) => "--close: \"{name}\" isn't a spot in parking.csv"
    :has_fixed_trucks(name) =>
      "--close: \"{name}\" has a fixed truck. To close it, clear its \"fixed\" cell in parking.csv"
  }
}

pub fn close_named(edit town: Town, names: [Text]) {
  wanted = Set.of(names.map(name => copy name.trim()))
  spots = town.spots.filter(spot => wanted.has(town.names[spot]))
  found = Set.of(spots.map(spot => copy town.names[spot]))
  if names.first_where(name => not found.has(name.trim())) is some(unknown) {
    fail Refusal.not_a_spot(unknown)
  }

  // Fixed trucks have to stay, and none may wait at a closed spot, so no plan would be right.
  if spots.first_where(spot => town.fixed_at(spot) > 0) is some(held) {
    fail Refusal.has_fixed_trucks(town.names[held])
  }

  town.close(spots)
}
