// These tests run the real main on a simulated machine. So do those in cases/, which has a file for
// each topic. Each of those writes out one study, `base`, and a test gives just what differs.
import json
import server/scenarios { CommandResult, run_command, start_command }
import ./samples { sample_study }
import ./study { Study }

// The sea rises so fast that both sections need one step in the fourth year.
fn rising_sea() -> Study {
  Study {
    ..sample_study(),
    sea_rise_cm_per_year: 10.0,
    discount_rate_percent: 5.0,
    max_flood_probability: 0.003,
  }
}

// Runs the command. `source` is its standard input if an argument is "-", or else study.json.
pub fn run_dike(arguments: Str, source: Str) -> CommandResult {
  (input, file) = if arguments.words().has("-") { (source, "") } else { ("", source) }
  var outcome: CommandResult? = none
  scenarios.run(main, autostart: false, files: [("study.json", file)], () => {
    outcome = run_command(arguments, input)
  })

  outcome else panic("the scene has run")
}

pub fn expect_report(arguments: Str, study: Study, exit_code: u8, stdout: Str) {
  expect run_dike(arguments, json.encode(study)) == CommandResult { exit_code, stdout }
}

test "an acceptable schedule is printed, and the exit code is 0" with scenarios {
  expected = report(rising_sea(), [[0, 0, 0, 1, 1, 1], [0, 0, 0, 1, 1, 1]])
  expect expected.starts_with("Acceptable")
  expect run_dike("study.json", json.encode(rising_sea())) == CommandResult { stdout: expected }
  expect run_dike("-", json.encode(rising_sea())) == CommandResult { stdout: expected }
}

test "if the limit is out of reach, the best schedule is printed, and the exit code is 1"
    with scenarios {
  flooded = Study { ..rising_sea(), sea_rise_cm_per_year: 46.0 }
  outcome = run_dike("-", json.encode(flooded))
  expect outcome.exit_code == 1 and outcome.stderr == ""
  expect outcome.stdout.starts_with("NOT ACCEPTABLE")
  expect outcome.stdout.contains("in 1 year, first in 2035")

  // The first raise can't wait past 2031, and splitting it in two would cost 421 in place of 410.
  expect outcome.stdout.contains("Cap cm\nNorth    2031        700     700\nSouth    2031")
}

test "a study that can't be used prints only the reason, and the exit code is 2" with scenarios {
  huge = Study { ..rising_sea(), flood_damage: 1e308 }
  expect run_dike("x", json.encode(rising_sea()))
    == CommandResult { exit_code: 2, stderr: "dike: \"x\": no such file or folder\n" }
  expect run_dike("-", `{}`)
    == CommandResult { exit_code: 2, stderr: "dike: \"first_year\": is needed\n" }
  expect run_dike("-", json.encode(huge)) == CommandResult {
    exit_code: 2,
    stderr: "dike: the amounts grow too large: check the rates, the years and the caps\n",
  }

  expect run_dike("", json.encode(rising_sea())).exit_code == 2
}

test "a reader that goes away ends the tool with 141" with scenarios {
  scenarios.run(main, autostart: false, files: [("study.json", json.encode(rising_sea()))], () => {
    process = start_command("study.json")
    process.close_output()
    expect process.wait_for_exit(1m) == 141
  })
}
