// Reads the fleet size, and checks it against the town's fixed trucks.
part of input

pub type Fleet = Int where it >= 0, "can't be negative"

pub fn parse_fleet(text: Str) -> Fleet {
  claim if succeeds { gives_fleet(text, result) }

  var rows = Rows.new(:fleet, text)
  row = rows.next()
    else fail Mistake { file: :fleet, line: none, message: "it gives no fleet size" }
  fleet = row.cell(:trucks).parse_digits(10)
    else fail row.mistake("\"{row.cell(:trucks)}\" isn't a number of trucks")
  if rows.next() is some(extra) { fail extra.mistake("there can only be one fleet size") }
  fleet
}

pub fn check_fleet(town: Town, fleet: Int) {
  claim succeeds == (town.fixed_count() <= fleet)

  fixed = town.fixed_count()
  if fixed > fleet {
    message = "the \"fixed\" column adds up to {fixed}, but the fleet size is only {fleet}"
    fail Mistake { file: :parking, line: none, message }
  }
}
