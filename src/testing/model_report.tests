// Checks each word of a report against the slow model. The choices that the spec leaves free, such
// as which of several best placements is given, are read from the report and then checked.
import ../town { Limits, Town, no_limit, no_route }
import ./drawn { short_minutes }
import ./model {
  all_times, areas_of, best_time, expect_placed, fewest_trucks, fixed_of, has_room,
  junctions_with_room_for, limits_of, response_time, worst_time,
}
import ./towns { limited }

// Returns the exit code that has to go with the report.
pub fn check_report(town: Town, fleet: Int, report: Str) -> Int {
  best = best_time(town, fleet)
  if best == no_route {
    expect report == no_placement(town, fleet)
    return 1
  }

  (heading, some(body)) = report.cut_text("\n\n") else panic("the report has a heading")
  time = check_body(town, fleet, body)
  if fleet == fixed_of(town).size {
    expect heading == "Your own placement of {fleet} trucks. No other was tried."
    return 0
  }

  if heading.starts_with("Best") {
    expect heading == "Best placement for {fleet_of(town, fleet)}. No other has a lower worst time."
    expect time == best
    return 0
  }

  var expected =
    "SEARCH CUT SHORT. A placement of {fleet_of(town, fleet)} may exist that beats this one"
  if word_after(heading, "below ") is some(word) {
    bound = (word.to_float() else panic("the bound is a number")) * 1000.0
    rounded = bound.round().to_int() else panic("the bound is finite")
    expect 0 < rounded <= best and rounded < time
    expected.add(",\nbut none has a worst time below {short_minutes(rounded)} min")
  }

  expect heading == expected + ".\nTo search for longer, raise --time-limit."
  3
}

// The same for a run that closes some spots. The town is the everyday one, as its files give it.
pub fn check_closed_report(town: Town, fleet: Int, closed: [Size], report: Str) -> Int {
  var ending = "\nClosed for this run:\n"
  for spot in town.spots {
    if closed.has(spot) { ending.add("  {town.names[spot]}\n") }
  }

  expect report.ends_with(ending)
  limits = town.spots.map(spot => {
    given = limits_of(town, spot)
    if closed.has(spot) { Limits { ..given, capacity: 0 } } else { given }
  })

  check_report(limited(town, limits), fleet, report.trim_suffix(ending))
}

// Returns the worst time of the placement that's listed.
fn check_body(town: Town, fleet: Int, body: Str) -> Int {
  var expected = "", placement = List<Size>()
  for line in body.lines().filter(line => line.starts_with("  truck ")) {
    spot = town.spots.first_where(spot => line == truck_line(town, placement, spot))
      else panic("a truck waits at a parking spot")
    placement.push(spot)
    expected.add("{line}\n")
  }

  expect placement.is_sorted_by(spot => town.spots.find(spot) else panic("it's a spot"))
  expect_placed(town, fleet, placement)
  expected.add(leftover_lines(town, fleet, placement))

  times = all_times(town)
  time = worst_time(times, placement)
  junction = first_slowest(times, placement, time)
  by_nearness =
    List.filled_by(placement.size, truck => (times[placement[truck]][junction], truck)).sorted()
  (busy, responder) = (by_nearness[0].1, by_nearness[1].1)
  expect time != no_route and response_time(times, placement, junction, busy) == time
  expect responder != busy and times[placement[responder]][junction] == time

  expected.add("\nWorst time:    {short_minutes(time)} min\n")
  expected.add("To junction:   {town.names[junction]}\n")
  expected.add("Missing truck: truck {busy + 1} at {town.names[placement[busy]]}\n")
  expected.add("Answered by:   truck {responder + 1} at {town.names[placement[responder]]}\n")
  expect body == expected
  time
}

fn truck_line(town: Town, earlier: [Size], spot: Size) -> Text {
  line = "  truck {earlier.size + 1} at {town.names[spot]}"
  is_fixed = earlier.count(other => other == spot) < limits_of(town, spot).fixed
  if is_fixed { line + " (fixed)" } else { line }
}

// Parks the leftover trucks one by one, to see how many fit.
fn leftover_lines(town: Town, fleet: Int, placement: [Size]) -> Text {
  var parked = copy placement, text = ""
  while parked.size < fleet {
    parked.push(town.spots.first_where(spot => has_room(town, parked, spot)) else break)
  }

  if parked.size > placement.size {
    has_capacities = town.spots.any(spot => limits_of(town, spot).capacity != no_limit)
    text.add("  {trucks(parked.size - placement.size)} more at ")
    text.add(if has_capacities { "any parking spot with room" } else { "any parking spot" })
    text.add(", since a third truck at a spot never helps\n")
  }

  if fleet > parked.size {
    text.add("  {trucks(fleet - parked.size)} more with no room at any parking spot\n")
  }

  text
}

fn first_slowest(times: [List<Int>], placement: [Size], time: Int) -> Int {
  for junction in 0..times.size {
    for busy in 0..placement.size {
      if response_time(times, placement, junction, busy) == time { return junction }
    }
  }

  panic("some junction takes the worst time")
}

fn no_placement(town: Town, fleet: Int) -> Text {
  var text = "NO PLACEMENT of {fleet_of(town, fleet)} lets two trucks reach every junction.\n\n"
  (cut_off, one_truck) = (junctions_with_room_for(town, 0), junctions_with_room_for(town, 1))
  if not cut_off.is_empty() {
    text.add("More trucks won't help. No parking spot has a route to:\n")
    for junction in cut_off { text.add("  {town.names[junction]}\n") }
    if one_truck.is_empty() { return text }
    text.add("\n")
  }

  if not one_truck.is_empty() {
    text.add("More trucks won't help. Only one truck can wait with a route to:\n")
    for junction in one_truck { text.add("  {town.names[junction]}\n") }
    return text
  }

  text.add("It takes at least {fleet_of(town, fewest_trucks(town))}")
  areas = areas_of(town)
  if areas.size == 1 and fixed_of(town).is_empty() { return text + ", as one may be busy.\n" }
  text.add(". No road leads into these areas, so each needs two of its own:\n")
  for area in areas {
    text.add("  {town.names[area[0]]}")
    text.add(match area.size {
      1 => "\n"
      2 => ", and 1 other junction that can reach it\n"
      else => ", and {area.size - 1} other junctions that can reach it\n"
    })
  }

  text
}

fn trucks(count: Int) -> Text {
  if count == 1 { "1 truck" } else { "{count} trucks" }
}

fn fleet_of(town: Town, count: Int) -> Text {
  fixed = fixed_of(town).size
  trucks(count) + if fixed > 0 { " ({fixed} fixed)" } else { "" }
}

fn word_after(text: Str, label: Str) -> Str? { (try text.cut_text(label).1).cut(' ').0 }
