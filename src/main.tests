// These tests run the real main on a simulated machine. Those of a single rule are in command/, and
// use the helpers here.
import random
import sockets { FakeSignals }
import server/scenarios { CommandResult, run_command, start_command }
import ./testing/drawn { each_drawn_town, spelled_folder }
import ./testing/folders { Folder, ring }
import ./testing/model { fixed_of }
import ./testing/model_report { check_report }
import ./testing/towns { town_of }

// Runs the scene on a machine that has these files in the folder "town".
pub fn with_town(folder: Folder, scene: fn()) {
  scenarios.run(
    main,
    autostart: false,
    files: [
      ("town/junctions.csv", folder.junctions),
      ("town/roads.csv", folder.roads),
      ("town/parking.csv", folder.parking),
      ("town/fleet.csv", folder.fleet),
    ],
    scene,
  )
}

pub fn refusal(message: Str) -> CommandResult {
  CommandResult { exit_code: 2, stderr: "standby: {message}\n" }
}

pub fn too_many_fixed(fixed: Int, fleet: Int) -> CommandResult {
  refusal(
    "parking.csv: the \"fixed\" column adds up to {fixed}, but the fleet size is only {fleet}"
  )
}

test "drawn files get the model's report and exit code" (seed: u64) with scenarios {
  var rng = random.new(seed)
  town = each_drawn_town(edit rng, 6)
  for fleet in 0..=6 {
    with_town(spelled_folder(edit rng, town, fleet), () => {
      finished = run_command("town")
      if fleet < fixed_of(town).size {
        expect finished == too_many_fixed(fixed_of(town).size, fleet)
        return
      }

      expect finished.exit_code == check_report(town, fleet, finished.stdout)
      expect finished.exit_code != 3 and finished.stderr == ""

      expect run_command("town --time-limit 1h") == finished

      hurried = run_command("town --time-limit 0s")
      expect hurried.exit_code == check_report(town, fleet, hurried.stdout)
      expect hurried.stderr == ""
    })
  }
}

test "a report that can't be written isn't a success" with scenarios {
  with_town(ring, () => {
    process = start_command("town")
    process.close_output()
    expect process.wait_for_exit(1m) == 4
  })
}

test "Ctrl-C doesn't take the exit code from NO PLACEMENT" with Signals = FakeSignals.new() {
  Signals.scheduled.push(:int)
  (ending, _) = answer(town_of(1, [], [0]), 1, 1m)
  expect ending == :no_placement and Signals.exit_signal is none
}
