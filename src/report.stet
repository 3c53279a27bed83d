// Words the answer for the dispatcher. Trucks are numbered from 1 here. Names are printed as they
// are, since src/input.stet refuses one that can't be.
import ./gaps { Gap, Shortages }
import ./placement { Tally }
import ./plan { Plan }
import ./town { Minutes, Town, no_limit }

fn minutes(time: Int) -> Text { "{Minutes.units(time).text().without_trailing_zeros()} min" }

fn trucks(count: Int) -> Text { count.with_noun("truck", "trucks") }

fn fleet_of(town: Town, count: Int) -> Text {
  fixed = town.fixed_count()
  if fixed == 0 { trucks(count) } else { "{trucks(count)} ({fixed.with_commas()} fixed)" }
}

fn truck_at(town: Town, plan: Plan, truck: Size) -> Text {
  "truck {truck + 1} at {town.names[plan.placement[truck]]}"
}

fn verdict(town: Town, fleet: Int, plan: Plan) -> Text {
  if plan.is_best() {
    if fleet == town.fixed_count() {
      return "Your own placement of {trucks(fleet)}. No other was tried."
    }

    return "Best placement for {fleet_of(town, fleet)}. No other has a lower worst time."
  }

  var text =
    "SEARCH CUT SHORT. A placement of {fleet_of(town, fleet)} may exist that beats this one"
  if plan.lower_bound > 0 {
    text.add(",\nbut none has a worst time below {minutes(plan.lower_bound)}")
  }

  text + ".\nTo search for longer, raise --time-limit."
}

pub fn of_plan(town: Town, fleet: Int, plan: Plan) -> Text {
  claim if plan.is_best() {
    if fleet == town.fixed_count() {
      result.starts_with("Your own placement")
    } else {
      result.starts_with("Best placement")
    }
  } else {
    result.starts_with("SEARCH CUT SHORT")
  }

  var text = "{verdict(town, fleet, plan)}\n\n"
  text.add(truck_list(town, plan))
  text.add(leftovers(town, fleet, plan.placement.size))
  text.add("\nWorst time:    {minutes(plan.worst.time)}\n")
  text.add("To junction:   {town.names[plan.worst.junction]}\n")
  text.add("Missing truck: {truck_at(town, plan, plan.worst.busy)}\n")
  text.add("Answered by:   {truck_at(town, plan, plan.worst.responder)}\n")
  text + closed_list(town)
}

fn truck_list(town: Town, plan: Plan) -> Text {
  var text = "", listed = Tally.of([])
  for truck, spot in plan.placement {
    text.add("  {truck_at(town, plan, truck)}")
    text.add(if listed.at(spot) < town.fixed_at(spot) { " (fixed)\n" } else { "\n" })
    listed.add(spot)
  }

  text
}

fn leftovers(town: Town, fleet: Int, placed: Size) -> Text {
  fitting = Int(min(town.spots.sum(spot => i128(town.capacity(spot))), fleet))
  var text = ""
  if fitting > placed {
    has_capacities = town.spots.any(spot => town.capacity(spot) != no_limit)
    text.add("  {trucks(fitting - placed)} more at any parking spot")
    if has_capacities { text.add(" with room") }
    text.add(", since a third truck at a spot never helps\n")
  }

  if fleet > fitting {
    text.add("  {trucks(fleet - fitting)} more with no room at any parking spot\n")
  }

  text
}

pub fn of_gap(town: Town, fleet: Int, gap: Gap) -> Text {
  claim result.starts_with("NO PLACEMENT")

  var text = "NO PLACEMENT of {fleet_of(town, fleet)} lets two trucks reach every junction.\n\n"
  match gap {
    :too_little_room(lists) => text.add(shortage_lists(town, lists))
    :too_few_trucks(fewest, areas) => {
      text.add("It takes at least {fleet_of(town, fewest)}")
      is_one_pair = areas.size == 1 and town.fixed_count() == 0
      text.add(if is_one_pair { ", as one may be busy.\n" } else { area_list(town, areas) })
    }
  }

  text + closed_list(town)
}

fn shortage_lists(town: Town, lists: Shortages) -> Text {
  sections = [
    junction_list(town, "No parking spot has a route to", lists.unreachable),
    junction_list(town, "Only one truck can wait with a route to", lists.one_truck),
  ]

  sections.filter(section => not section.is_empty()).join("\n")
}

fn junction_list(town: Town, problem: Str, junctions: [Size]) -> Text {
  if junctions.is_empty() { return "" }
  var text = "More trucks won't help. {problem}:\n"
  for junction in junctions { text.add("  {town.names[junction]}\n") }
  text
}

fn area_list(town: Town, areas: [List<Size>]) -> Text {
  var text = ". No road leads into these areas, so each needs two of its own:\n"
  for area in areas {
    others = (area.size - 1).with_noun("other junction", "other junctions")
    text.add("  {town.names[area[0]]}")
    text.add(if area.size == 1 { "\n" } else { ", and {others} that can reach it\n" })
  }

  text
}

fn closed_list(town: Town) -> Text {
  if town.closed.is_empty() { return "" }
  var text = "\nClosed for this run:\n"
  for spot in town.closed { text.add("  {town.names[spot]}\n") }
  text
}
