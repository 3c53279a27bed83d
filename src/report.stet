// Words the answer for the dispatcher. Trucks are numbered from 1 here.
import printf
import ./gaps { Gap }
import ./plan { Plan }
import ./town { Minutes, Town }

fn minutes(time: Int) -> Text { "{Minutes.units(time).text().without_trailing_zeros()} min" }

fn trucks(count: Int) -> Text { count.with_noun("truck", "trucks") }

fn name(town: Town, junction: Size) -> Text { printf.replace_control_chars(town.names[junction]) }

fn truck_at(town: Town, plan: Plan, truck: Size) -> Text {
  "truck {truck + 1} at {name(town, plan.placement[truck])}"
}

fn verdict(fleet: Int, plan: Plan) -> Text {
  if plan.is_best() {
    return "Best placement for {trucks(fleet)}. No other has a lower worst time."
  }

  var text = "SEARCH CUT SHORT. A placement of {trucks(fleet)} may exist that beats this one"
  if plan.lower_bound > 0 {
    text.add(",\nbut none has a worst time below {minutes(plan.lower_bound)}")
  }

  text + ".\nTo search for longer, raise --time-limit."
}

pub fn of_plan(town: Town, fleet: Int, plan: Plan) -> Text {
  claim if plan.is_best() {
    result.starts_with("Best placement")
  } else {
    result.starts_with("SEARCH CUT SHORT")
  }

  var text = "{verdict(fleet, plan)}\n\n"
  for truck in 0..plan.placement.size { text.add("  {truck_at(town, plan, truck)}\n") }
  if fleet > plan.placement.size {
    spare = trucks(fleet - plan.placement.size)
    text.add("  {spare} more at any parking spot, since a third truck at a spot never helps\n")
  }

  text.add("\nWorst time:    {minutes(plan.worst.time)}\n")
  text.add("To junction:   {name(town, plan.worst.junction)}\n")
  text.add("Missing truck: {truck_at(town, plan, plan.worst.busy)}\n")
  text.add("Answered by:   {truck_at(town, plan, plan.worst.responder)}\n")
  text
}

pub fn of_gap(town: Town, fleet: Int, gap: Gap) -> Text {
  claim result.starts_with("NO PLACEMENT")

  var text = "NO PLACEMENT of {trucks(fleet)} lets two trucks reach every junction.\n\n"
  match gap {
    :unreachable(junctions) => {
      text.add("More trucks won't help. No parking spot has a route to:\n")
      for junction in junctions { text.add("  {name(town, junction)}\n") }
    }
    :too_few_trucks(areas) => {
      text.add("It takes at least {trucks(2 * areas.size)}")
      text.add(if areas.size == 1 { ", as one may be busy.\n" } else { area_list(town, areas) })
    }
  }

  text
}

fn area_list(town: Town, areas: [List<Size>]) -> Text {
  var text = ". No road leads into these areas, so each needs two of its own:\n"
  for area in areas {
    others = (area.size - 1).with_noun("other junction", "other junctions")
    text.add("  {name(town, area[0])}")
    text.add(if area.size == 1 { "\n" } else { ", and {others} that can reach it\n" })
  }

  text
}
