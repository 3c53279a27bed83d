// Words the answer for the dispatcher. Trucks are numbered from 1 here.
import printf
import ./gaps { Gap, Shortages }
import ./plan { Plan }
import ./town { Minutes, Town, no_limit }

fn minutes(time: Int) -> Text { "{Minutes.units(time).text().without_trailing_zeros()} min" }

fn trucks(count: Int) -> Text { count.with_noun("truck", "trucks") }

fn name(town: Town, junction: Size) -> Text { printf.replace_control_chars(town.names[junction]) }

fn truck_at(town: Town, plan: Plan, truck: Size) -> Text {
  "truck {truck + 1} at {name(town, plan.placement[truck])}"
}

fn verdict(fleet: Int, plan: Plan) -> Text {
  if plan.is_best() {
    return "Best placement for {trucks(fleet)}. No other has a lower worst time."
  }

  var text = "SEARCH CUT SHORT. A placement of {trucks(fleet)} may exist that beats this one"
  if plan.lower_bound > 0 {
    text.add(",\nbut none has a worst time below {minutes(plan.lower_bound)}")
  }

  text + ".\nTo search for longer, raise --time-limit."
}

pub fn of_plan(town: Town, fleet: Int, plan: Plan) -> Text {
  claim if plan.is_best() {
    result.starts_with("Best placement")
  } else {
    result.starts_with("SEARCH CUT SHORT")
  }

  var text = "{verdict(fleet, plan)}\n\n"
  for truck in 0..plan.placement.size { text.add("  {truck_at(town, plan, truck)}\n") }
  text.add(leftovers(town, fleet, plan.placement.size))
  text.add("\nWorst time:    {minutes(plan.worst.time)}\n")
  text.add("To junction:   {name(town, plan.worst.junction)}\n")
  text.add("Missing truck: {truck_at(town, plan, plan.worst.busy)}\n")
  text.add("Answered by:   {truck_at(town, plan, plan.worst.responder)}\n")
  text
}

fn leftovers(town: Town, fleet: Int, placed: Size) -> Text {
  fitting = Int(min(town.spots.sum(spot => i128(town.capacity(spot))), fleet))
  var text = ""
  if fitting > placed {
    has_capacities = town.spots.any(spot => town.capacity(spot) != no_limit)
    text.add("  {trucks(fitting - placed)} more at any parking spot")
    if has_capacities { text.add(" with room") }
    text.add(", since a third truck at a spot never helps\n")
  }

  if fleet > fitting {
    text.add("  {trucks(fleet - fitting)} more with no room at any parking spot\n")
  }

  text
}

pub fn of_gap(town: Town, fleet: Int, gap: Gap) -> Text {
  claim result.starts_with("NO PLACEMENT")

  var text = "NO PLACEMENT of {trucks(fleet)} lets two trucks reach every junction.\n\n"
  match gap {
    :too_little_room(lists) => text.add(shortage_lists(town, lists))
    :too_few_trucks(areas) => {
      text.add("It takes at least {trucks(2 * areas.size)}")
      text.add(if areas.size == 1 { ", as one may be busy.\n" } else { area_list(town, areas) })
    }
  }

  text
}

fn shortage_lists(town: Town, lists: Shortages) -> Text {
  sections = [
    junction_list(town, "No parking spot has a route to", lists.unreachable),
    junction_list(town, "Only one truck can wait with a route to", lists.one_truck),
  ]

  sections.filter(section => not section.is_empty()).join("\n")
}

fn junction_list(town: Town, problem: Str, junctions: [Size]) -> Text {
  if junctions.is_empty() { return "" }
  var text = "More trucks won't help. {problem}:\n"
  for junction in junctions { text.add("  {name(town, junction)}\n") }
  text
}

fn area_list(town: Town, areas: [List<Size>]) -> Text {
  var text = ". No road leads into these areas, so each needs two of its own:\n"
  for area in areas {
    others = (area.size - 1).with_noun("other junction", "other junctions")
    text.add("  {name(town, area[0])}")
    text.add(if area.size == 1 { "\n" } else { ", and {others} that can reach it\n" })
  }

  text
}
