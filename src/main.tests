// These tests run the real main on a simulated machine. So do those in cases/, which has a file for
// each topic.
import json
import server/scenarios { CommandResult, run_command, start_command }
import ./samples { curve_of, decided_section, sample_section, sample_study }

// The sea rises so fast that both sections need one step in the fourth year.
fn rising_sea() -> study.Study {
  study.Study {
    ..sample_study(),
    sea_rise_cm_per_year: 10.0,
    discount_rate_percent: 5.0,
    max_flood_probability: 0.003,
  }
}

// Runs the command. `source` is its standard input if an argument is "-", or else study.json.
pub fn run_dike(arguments: Str, source: Str) -> CommandResult {
  (input, file) = if arguments.words().has("-") { (source, "") } else { ("", source) }
  var outcome: CommandResult? = none
  scenarios.run(main, autostart: false, files: [("study.json", file)], () => {
    outcome = run_command(arguments, input)
  })

  outcome else panic("the scene has run")
}

pub fn expect_report(arguments: Str, ring: study.Study, exit_code: u8, stdout: Str) {
  expect run_dike(arguments, json.encode(ring)) == CommandResult { exit_code, stdout }
}

test "an acceptable schedule is printed, and the exit code is 0" with scenarios {
  expected = report(rising_sea(), [[0, 0, 0, 1, 1, 1], [0, 0, 0, 1, 1, 1]])
  expect expected.starts_with("Acceptable")
  expect run_dike("study.json", json.encode(rising_sea())) == CommandResult { stdout: expected }
  expect run_dike("-", json.encode(rising_sea())) == CommandResult { stdout: expected }
}

test "if the limit is out of reach, the best schedule is printed, and the exit code is 1"
    with scenarios {
  flooded = study.Study { ..rising_sea(), sea_rise_cm_per_year: 46.0 }
  outcome = run_dike("-", json.encode(flooded))
  expect outcome.exit_code == 1 and outcome.stderr == ""
  expect outcome.stdout.starts_with("NOT ACCEPTABLE")
  expect outcome.stdout.contains("in 1 year, first in 2035")

  // The first raise can't wait past 2031, and splitting it in two would cost 421 in place of 410.
  expect outcome.stdout.contains("Cap cm\nNorth    2031        700     700\nSouth    2031")
}

test "a study that can't be used prints only the reason, and the exit code is 2" with scenarios {
  huge = study.Study { ..rising_sea(), flood_damage: 1e308 }
  expect run_dike("x", json.encode(rising_sea()))
    == CommandResult { exit_code: 2, stderr: "dike: \"x\": no such file or folder\n" }
  expect run_dike("-", `{}`)
    == CommandResult { exit_code: 2, stderr: "dike: \"first_year\": is needed\n" }
  expect run_dike("-", json.encode(huge)) == CommandResult {
    exit_code: 2,
    stderr: "dike: the amounts grow too large: check the rates, the years and the caps\n",
  }

  expect run_dike("", json.encode(rising_sea())).exit_code == 2
}

test "a reader that goes away ends the tool with 141" with scenarios {
  scenarios.run(main, autostart: false, files: [("study.json", json.encode(rising_sea()))], () => {
    process = start_command("study.json")
    process.close_output()
    expect process.wait_for_exit(1m) == 141
  })
}

fn ring_of(
  take sections: List<study.Section>,
  limit: F64,
  last_year: Int = 2031,
  sea_rise: F64 = 0.0,
) -> study.Study {
  study.Study {
    ..sample_study(),
    last_year,
    sea_rise_cm_per_year: sea_rise,
    discount_rate_percent: 4.0,
    flood_damage: 10000.0,
    max_flood_probability: limit,
    step_cm: 10,
    min_years_between_raises: 5,
    sections,
  }
}

// Has the years, the rates and the rules of examples/polder.json.
fn polder(take sections: List<study.Section>) -> study.Study {
  study.Study {
    first_year: 2030,
    last_year: 2150,
    sea_rise_cm_per_year: 0.8,
    economic_growth_percent: 1.8,
    discount_rate_percent: 4.0,
    flood_damage: 12000.0,
    max_flood_probability: 0.001,
    step_cm: 10,
    min_years_between_raises: 15,
    setup_cost: 25.0,
    sections,
  }
}

test "a section is named again if the calendar leaves it over sooner than its cap would"
    with scenarios {
  quay = study.Section {
    ..sample_section("Quay"),
    height_cm: 403,
    max_height_cm: 403,
    failure_curve: curve_of([(400, 0.001), (450, 0.0001)]),
  }

  sections = [
    study.Section { ..sample_section("North"), height_cm: 512, max_height_cm: 522 },
    quay,
    study.Section {
      ..sample_section("South"),
      height_cm: 640,
      max_height_cm: 660,
      failure_curve: curve_of([(600, 0.001), (650, 0.0001)]),
    },
  ]
  ring = ring_of(sections, 0.001, last_year: 2036, sea_rise: 5.0)
  expect_report("-", study.Study { ..ring, flood_damage: 1000.0, setup_cost: 10.0 }, 1, """
    NOT ACCEPTABLE: the flood probability is over the limit of 1 in 1,000 in 6 years, first in 2031.
    Even at its cap, North is over the limit in 2035.
    Even at its cap, Quay is over the limit in 2031.
    This calendar leaves North over the limit, first in 2033.

    Cost, discounted to 2030
    Construction            0.00
    Expected flood damage  11.62
    Total                  11.62

    Construction calendar
    No section is raised.

    Sections that reach their height cap
    Section  From  Height cm  Cap cm
    Quay     2030        403     403

    Weakest section
    Period     Section  Highest risk
    2030-2036  Quay         1 in 288

    Yearly risk
    Year  Flood probability  Expected damage  Weakest
    2030         1 in 1,148             0.87  Quay
    2031           1 in 912             1.10  Quay     OVER LIMIT
    2032           1 in 724             1.38  Quay     OVER LIMIT
    2033           1 in 575             1.74  Quay     OVER LIMIT
    2034           1 in 457             2.19  Quay     OVER LIMIT
    2035           1 in 363             2.75  Quay     OVER LIMIT
    2036           1 in 288             3.47  Quay     OVER LIMIT

    """)
}

// A ring whose limit is 1 in 100, so that it's the damage that calls for raises.
fn costly_floods(take sections: List<study.Section>) -> study.Study {
  study.Study {
    ..polder(sections),
    flood_damage: 20000.0,
    discount_rate_percent: 7.0,
    max_flood_probability: 0.01,
  }
}

test "under a long gap, a section doesn't wait for another's work" with scenarios {
  bank = study.Section {
    ..sample_section("Bank"),
    max_height_cm: 800,
    failure_curve: curve_of([(500, 0.005), (530, 0.0005)]),
    cost_per_cm: 0.1,
    cost_growth_percent_per_cm: 1.0,
  }

  quay = study.Section {
    ..sample_section("Quay"),
    max_height_cm: 550,
    failure_curve: curve_of([(500, 0.0001), (540, 0.00001)]),
    fixed_cost: 100.0,
  }

  ring = study.Study {
    ..costly_floods([bank, quay]),
    last_year: 2080,
    sea_rise_cm_per_year: 1.5,
    economic_growth_percent: 3.0,
    min_years_between_raises: 30,
    setup_cost: 0.0,
  }

  expect_report("--every 50 study.json", ring, 0, """
    Acceptable: the flood probability is within the limit of 1 in 100 in every year.

    Cost, discounted to 2030
    Construction            91.40
    Expected flood damage   68.57
    Total                  159.97

    Construction calendar
    Year  Work    Raise cm   Height cm    Cost  Year's cost
    2030  Setup                           0.00        34.28
            Bank       +90  500 -> 590   34.28
    2045  Setup                           0.00       150.00
            Quay       +50  500 -> 550  150.00
    2060  Setup                           0.00        20.91
            Bank       +20  590 -> 610   20.91

    Sections that reach their height cap
    Section  From  Height cm  Cap cm
    Quay     2045        550     550

    Weakest section
    Period     Section  Highest risk
    2030-2044  Quay       1 in 2,985
    2045-2059  Bank       1 in 7,096
    2060-2080  Quay       1 in 2,371

    Yearly risk
    Year  Flood probability  Expected damage  Weakest
    2030        1 in 10,000             2.00  Quay
    2044         1 in 2,985            10.13  Quay
    2045        1 in 35,565             0.88  Bank
    2050        1 in 20,000             1.81  Bank
    2059         1 in 7,096             6.64  Bank
    2060        1 in 13,335             3.64  Quay
    2080         1 in 2,371            36.97  Quay

    """)
}

fn decided_once(name: Str, year: Int, raise_cm: Int, curve: [(Int, F64)]) -> study.Section {
  study.Section {
    ..decided_section(name, [(year, raise_cm)]),
    max_height_cm: 650,
    failure_curve: curve_of(curve),
    cost_per_cm: 0.2,
    fixed_cost: 20.0,
  }
}

fn dear_setup(take sections: List<study.Section>) -> study.Study {
  study.Study {
    ..costly_floods(sections),
    last_year: 2100,
    sea_rise_cm_per_year: 0.5,
    economic_growth_percent: 1.0,
    min_years_between_raises: 5,
    setup_cost: 250.0,
  }
}

test "two sections join each other's decided works, in place of a third" with scenarios {
  ring = dear_setup([
    decided_once("North", 2035, 40, [(500, 0.0014), (540, 0.00014)]),
    decided_once("South", 2044, 40, [(500, 0.0014), (540, 0.00014)]),
  ])

  expect_report("--every 50 study.json", ring, 0, """
    Acceptable: the flood probability is within the limit of 1 in 100 in every year.

    Cost, discounted to 2030
    Construction           339.05
    Expected flood damage  154.69
    Total                  493.74
    Joint works save 275.20 in setup.
    With a free hand the total would be 330.56, within the limit.

    Construction calendar
    Year  Work         Raise cm   Height cm    Cost  Year's cost
    2035  Joint setup                        250.00       308.00
            North           +40  500 -> 540   28.00               decided
            South           +50  500 -> 550   30.00
    2044  Joint setup                        250.00       308.00
            North           +50  540 -> 590   30.00
            South           +40  550 -> 590   28.00               decided

    Sections that reach their height cap
    None.

    Weakest section
    Period     Section  Highest risk
    2030-2100  North        1 in 636

    Yearly risk
    Year  Flood probability  Expected damage  Weakest
    2030           1 in 714            28.00  North
    2034           1 in 636            32.69  North
    2035         1 in 6,185             3.40  North
    2043         1 in 4,913             4.63  North
    2044        1 in 84,893             0.27  North
    2050        1 in 71,428             0.34  North
    2100        1 in 16,938             2.37  North

    """)
}

test "sections that differ join each other's decided works too" with scenarios {
  later = study.Section {
    ..decided_once("North", 2047, 50, [(500, 0.0015), (540, 0.00015)]),
    cost_per_cm: 0.3,
    fixed_cost: 10.0,
  }

  ring = study.Study {
    ..dear_setup([later, decided_once("South", 2035, 40, [(500, 0.002), (540, 0.0002)])]),
    flood_damage: 10000.0,
    discount_rate_percent: 4.0,
  }

  expect_report("--every 50 study.json", ring, 0, """
    Acceptable: the flood probability is within the limit of 1 in 100 in every year.

    Cost, discounted to 2030
    Construction           404.18
    Expected flood damage  128.24
    Total                  532.42
    Joint works save 333.83 in setup.
    With a free hand the total would be 332.47, within the limit.

    Construction calendar
    Year  Work         Raise cm   Height cm    Cost  Year's cost
    2035  Joint setup                        250.00       300.00
            North           +40  500 -> 540   22.00
            South           +40  500 -> 540   28.00               decided
    2047  Joint setup                        250.00       307.00
            North           +50  540 -> 590   25.00               decided
            South           +60  540 -> 600   32.00

    Sections that reach their height cap
    None.

    Weakest section
    Period     Section  Highest risk
    2030-2046  South        1 in 445
    2047-2100  North     1 in 15,809

    Yearly risk
    Year  Flood probability  Expected damage  Weakest
    2030           1 in 500            20.00  South
    2034           1 in 445            23.35  South
    2035         1 in 4,329             2.43  South
    2046         1 in 3,154             3.72  South
    2047        1 in 72,678             0.16  North
    2050        1 in 66,666             0.18  North
    2100        1 in 15,809             1.27  North

    """)
}
