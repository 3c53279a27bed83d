// standby FOLDER [--trucks N] [--time-limit TIME] [--close SPOT]...
//
// Reads a town's files, and prints where its tow trucks should wait.
import cli
import io
import sockets
import system
import tasks
import ./closing
import ./gaps { Gap, has_placement }
import ./input
import ./links
import ./plan { Plan }
import ./report
import ./town { Town }

// Picks where tow trucks should wait, so that the slowest response is as quick as it can be even
// when any one truck is busy.
data Options {
  folder: cli.File,           // holds junctions.csv, roads.csv, parking.csv and fleet.csv
  trucks: input.Fleet?,       // plan for this many trucks, and don't read fleet.csv
  time_limit: Duration = 1m,  // cut the search short after this long, as Ctrl-C does
  close: List<cli.AnyText>,   // let no truck wait at this parking spot, for this run
}

Options is cli.Cli {
  folder as "FOLDER",
  trucks as "--trucks N",
  time_limit as "--time-limit TIME",
  close as "--close SPOT"
}

fn Options.names_to_close(self) -> List<Text> { @close.map(name => name.text()) }

table Ending   | exit_code: u8 {
  best         | 0
  no_placement | 1
  bad_input    | 2
  cut_short    | 3
  output_lost  | 4
}

fn read_file(folder: Path, file: input.File) -> Text {
  if links.first_bad(folder, file.file_name()) is some(link) {
    message = "{link.reason}. Remove the link, and copy the file in"
    fail input.Mistake { file, line: none, message }
  }

  input.decode(file, io.read("{folder}/{file.file_name()}"))
}

fn read_input(options: Options) -> (Town, Int) {
  claim if succeeds {
    any read_file(_, first) returned junctions {
      any read_file(_, second) returned roads {
        any read_file(_, third) returned parking {
          first == :junctions
            and second == :roads
            and third == :parking
            and input.ignores_only_notes(parking)
            and any input.parse_town(_, _, _) returned everyday {
              input.is_town_of(everyday, junctions, roads, parking)
                and closing.is_closed_as_named(result.0, everyday, options.names_to_close())
            }
        }
      }
    }
  }

  claim if succeeds {
    if options.trucks is some(trucks) {
      result.1 == trucks
    } else {
      any read_file(_, file) returned text { file == :fleet and input.gives_fleet(text, result.1) }
    }
  }

  claim if succeeds { result.0.fixed_count() <= result.1 }
  claim if succeeds {
    every name in result.0.names { input.is_printable(name) }
  }

  folder = options.folder.path()
  var town = input.parse_town(
    read_file(folder, :junctions),
    read_file(folder, :roads),
    read_file(folder, :parking),
  )

  fleet = options.trucks else input.parse_fleet(read_file(folder, :fleet))
  input.check_fleet(town, fleet)
  closing.close_named(edit town, options.names_to_close())
  (town, fleet)
}

// Stops at the time limit, or once its task is canceled.
fn search(town: Town, fleet: Int, time_limit: Duration) -> Plan {
  claim succeeds == has_placement(town, fleet)
  claim if fails gap { gap.is_true_of(town, fleet) }
  claim if succeeds { result.is_true_of(town, fleet) }
  claim if succeeds and result.is_best() { result.is_unbeaten(town, fleet) }
  claim if succeeds and fleet == town.fixed_count() { result.is_best() }

  // However soon it stops, no truck is sent to a full spot, and no fixed one is moved.
  claim if succeeds {
    every spot, given in town.limits {
      given.fixed <= result.placement.count_of(spot) <= given.capacity
    }
  }

  claim if succeeds {
    every spot in town.closed { not result.placement.has(spot) }
  }

  start = Clock.monotonic()
  plan.find(town, fleet, () => Clock.monotonic() - start >= time_limit or not tasks.yield_now())
}

// Whether the exit code and the heading give the true verdict, and the report is the one for a plan
// or a gap that's true.
spec fn is_right_answer(town: Town, fleet: Int, exit_code: Int, text: Text) -> Bool {
  if not has_placement(town, fleet) {
    return exit_code == 1 and text.starts_with("NO PLACEMENT") and any gap: Gap {
      gap.is_true_of(town, fleet) and text == report.of_gap(town, fleet, gap)
    }
  }

  any found: Plan {
    found.is_true_of(town, fleet)
      and text == report.of_plan(town, fleet, found)
      and if found.is_best() {
        exit_code == 0
          and found.is_unbeaten(town, fleet)
          and if fleet == town.fixed_count() {
            text.starts_with("Your own placement")
          } else {
            text.starts_with("Best placement")
          }
      } else {
        exit_code == 3 and text.starts_with("SEARCH CUT SHORT") and fleet != town.fixed_count()
      }
  }
}

// The search only notices Ctrl-C between its steps, so a second one ends the program at once.
fn answer(town: Town, fleet: Int, time_limit: Duration) -> (Ending, Text) {
  claim is_right_answer(town, fleet, result.0.exit_code, result.1)

  (said, _) = sockets.until_signal([:int], forever, () => {
    found = search(town, fleet, time_limit) catch gap {
      return (Ending.no_placement, report.of_gap(town, fleet, gap))
    }

    ending: Ending = if found.is_best() { :best } else { :cut_short }
    (ending, report.of_plan(town, fleet, found))
  })

  said
}

fn complain(ending: Ending, message: Str) -> u8 {
  io.report(ending.exit_code, "standby: {system.unquoted_line(message)}")
}

fn main() -> u8 {
  // Once the files are read, it prints the right answer for them and nothing else, or exits with 4.
  claim after read_input(_) returned given {
    (result == 4 and io.write_stdout failed _) or any answer(_, _, _) returned said {
      io.printed() == said.1 and is_right_answer(given.0, given.1, result, said.1)
    }
  }

  claim if read_input failed _ { result == 2 and io.write_stdout never called }

  // The result is the exit code. A failure in `until_signal` would let a Ctrl-C take its place.
  claim sockets.until_signal never failed _

  options = cli.read<Options>("standby") catch e { return cli.report(e) }
  (town, fleet) = read_input(options) catch e {
    return match e {
      input.Mistake(mistake) => complain(:bad_input, mistake.explain())
      closing.Refusal(refusal) => complain(:bad_input, refusal.explain())
      io.Error(error) => complain(:bad_input, error.unquoted())
    }
  }

  (ending, text) = answer(town, fleet, options.time_limit)
  io.write_stdout(text) catch e {
    return complain(:output_lost, "the report is incomplete: {e}")
  }

  ending.exit_code
}
