// The shorter yearly table of --every.
import json
import server/scenarios { CommandResult }
import ../main { expect_report, run_dike }
import ../samples { curve_of, raises_of }
import ../study { Section, Study }

const north = Section {
  name: "North",
  height_cm: 500,
  max_height_cm: 600,
  failure_curve: curve_of([(500, 0.0006), (560, 0.00006)]),
  cost_per_cm: 0.5,
  fixed_cost: 12.0,
}

const south = Section {
  name: "South",
  height_cm: 450,
  max_height_cm: 550,
  failure_curve: curve_of([(450, 0.0004), (510, 0.00004)]),
  cost_per_cm: 0.4,
  fixed_cost: 9.0,
}

// No raise of this one is needed or pays.
const strong_north = Section {
  name: "North",
  height_cm: 500,
  max_height_cm: 600,
  failure_curve: curve_of([(500, 0.0001), (560, 0.00001)]),
  cost_per_cm: 1.0,
  fixed_cost: 20.0,
}

// This gets one joint work, in 2044.
const base = Study {
  first_year: 2030,
  last_year: 2062,
  sea_rise_cm_per_year: 1.0,
  economic_growth_percent: 2.0,
  discount_rate_percent: 4.0,
  flood_damage: 2000.0,
  max_flood_probability: 0.001,
  step_cm: 20,
  min_years_between_raises: 8,
  setup_cost: 10.0,
  sections: [north, south],
}

test "--every goes by calendar years, and adds the first and the last" with scenarios {
  study = Study {
    ..base,
    first_year: 2033,
    last_year: 2057,
    flood_damage: 5000.0,
    sections: [strong_north],
  }

  expect_report("--every 10 study.json", study, 0, """
    Acceptable: the flood probability is within the limit of 1 in 1,000 in every year.

    Cost, discounted to 2033
    Construction            0.00
    Expected flood damage  15.84
    Total                  15.84

    Construction calendar
    No section is raised.

    Sections that reach their height cap
    None.

    Weakest section
    Period     Section  Highest risk
    2033-2057  North      1 in 3,981

    Yearly risk
    Year  Flood probability  Expected damage  Weakest
    2033        1 in 10,000             0.50  North
    2040         1 in 7,644             0.75  North
    2050         1 in 5,207             1.34  North
    2057         1 in 3,981             2.02  North

    """)
}

test "--every may follow the study, and shows a work's year and the one before" with scenarios {
  expect_report("study.json --every 10", base, 0, """
    Acceptable: the flood probability is within the limit of 1 in 1,000 in every year.

    Cost, discounted to 2030
    Construction           28.30
    Expected flood damage  35.51
    Total                  63.81
    Joint works save 5.77 in setup.

    Construction calendar
    Year  Work         Raise cm   Height cm   Cost  Year's cost
    2044  Joint setup                        10.00        49.00
            North           +20  500 -> 520  22.00
            South           +20  450 -> 470  17.00

    Sections that reach their height cap
    None.

    Weakest section
    Period     Section  Highest risk
    2030-2062  North      1 in 1,012

    Yearly risk
    Year  Flood probability  Expected damage  Weakest
    2030         1 in 1,666             1.20  North
    2040         1 in 1,135             2.15  North
    2043         1 in 1,012             2.56  North
    2044         1 in 2,098             1.26  North
    2050         1 in 1,666             1.78  North
    2060         1 in 1,135             3.19  North
    2062         1 in 1,051             3.58  North

    """)
}

test "--every works with standard input, and with works in the first year and the last"
    with scenarios {
  sections: List<Section> = [
    Section { ..north, failure_curve: curve_of([(500, 0.002), (560, 0.0002)]) },
    Section {
      ..south,
      failure_curve: curve_of([(450, 0.0003), (510, 0.00003)]),
      decided_raises: raises_of([(2044, 20), (2052, 20)]),
    },
  ]
  study = Study { ..base, first_year: 2031, last_year: 2052, flood_damage: 1000.0, sections }
  expect_report("--every 5 -", study, 0, """
    Acceptable: the flood probability is within the limit of 1 in 1,000 in every year.

    Cost, discounted to 2031
    Construction           70.06
    Expected flood damage  11.65
    Total                  81.72
    With a free hand the total would be 53.65, within the limit.

    Construction calendar
    Year  Work     Raise cm   Height cm   Cost  Year's cost
    2031  Setup                          10.00        42.00
            North       +40  500 -> 540  32.00
    2044  Setup                          10.00        27.00
            South       +20  450 -> 470  17.00               decided
    2052  Setup                          10.00        27.00
            South       +20  470 -> 490  17.00               decided

    Sections that reach their height cap
    None.

    Weakest section
    Period     Section  Highest risk
    2031-2052  North      1 in 1,036

    Yearly risk
    Year  Flood probability  Expected damage  Weakest
    2031         1 in 2,320             0.43  North
    2035         1 in 1,990             0.54  North
    2040         1 in 1,642             0.73  North
    2043         1 in 1,464             0.87  North
    2044         1 in 1,409             0.92  North
    2045         1 in 1,356             0.97  North
    2050         1 in 1,119             1.30  North
    2051         1 in 1,077             1.38  North
    2052         1 in 1,036             1.46  North

    """)
}

test "a year with several reasons for a row has one" with scenarios {
  strong_south = Section {
    ..south,
    failure_curve: curve_of([(450, 0.00008), (510, 0.000008)]),
    cost_per_cm: 1.0,
    fixed_cost: 20.0,
  }

  study = Study {
    ..base,
    first_year: 2031,
    last_year: 2049,
    flood_damage: 5000.0,
    first_open_year: 2050,
    sections: [
      Section { ..strong_north, decided_raises: raises_of([(2040, 20)]) },
      Section { ..strong_south, decided_raises: raises_of([(2041, 40)]) },
    ],
  }

  expect_report("--every 10 study.json", study, 0, """
    Acceptable: the flood probability is within the limit of 1 in 1,000 in every year.

    Cost, discounted to 2031
    Construction           82.42
    Expected flood damage   8.06
    Total                  90.48
    With a free hand the total would be 11.33, within the limit.

    Construction calendar
    Year  Work     Raise cm   Height cm   Cost  Year's cost
    2040  Setup                          10.00        50.00
            North       +20  500 -> 520  40.00               decided
    2041  Setup                          10.00        70.00
            South       +40  450 -> 490  60.00               decided

    Sections that reach their height cap
    None.

    Weakest section
    Period     Section  Highest risk
    2031-2039  North      1 in 7,356
    2040       South      1 in 8,849
    2041-2049  North     1 in 10,797

    Yearly risk
    Year  Flood probability  Expected damage  Weakest
    2031        1 in 10,000             0.50  North
    2039         1 in 7,356             0.80  North
    2040         1 in 8,849             0.68  South
    2041        1 in 14,677             0.42  North
    2049        1 in 10,797             0.66  North

    """)
}

test "--every may be longer than the study" with scenarios {
  expect_report("--every 9999 study.json", base, 0, """
    Acceptable: the flood probability is within the limit of 1 in 1,000 in every year.

    Cost, discounted to 2030
    Construction           28.30
    Expected flood damage  35.51
    Total                  63.81
    Joint works save 5.77 in setup.

    Construction calendar
    Year  Work         Raise cm   Height cm   Cost  Year's cost
    2044  Joint setup                        10.00        49.00
            North           +20  500 -> 520  22.00
            South           +20  450 -> 470  17.00

    Sections that reach their height cap
    None.

    Weakest section
    Period     Section  Highest risk
    2030-2062  North      1 in 1,012

    Yearly risk
    Year  Flood probability  Expected damage  Weakest
    2030         1 in 1,666             1.20  North
    2043         1 in 1,012             2.56  North
    2044         1 in 2,098             1.26  North
    2062         1 in 1,051             3.58  North

    """)
}

test "--every 1 shows every year" with scenarios {
  study = Study {
    ..base,
    first_year: 2033,
    last_year: 2036,
    flood_damage: 5000.0,
    sections: [strong_north],
  }

  expect_report("--every 1 study.json", study, 0, """
    Acceptable: the flood probability is within the limit of 1 in 1,000 in every year.

    Cost, discounted to 2033
    Construction           0.00
    Expected flood damage  2.06
    Total                  2.06

    Construction calendar
    No section is raised.

    Sections that reach their height cap
    None.

    Weakest section
    Period     Section  Highest risk
    2033-2036  North      1 in 8,912

    Yearly risk
    Year  Flood probability  Expected damage  Weakest
    2033        1 in 10,000             0.50  North
    2034         1 in 9,623             0.53  North
    2035         1 in 9,261             0.56  North
    2036         1 in 8,912             0.60  North

    """)
}

test "a bad or missing N is refused by the option's name, with exit code 2" with scenarios {
  for (command, reason) in [
    ("--every 0 study.json", "--every must be 1 to 9999"),
    ("--every 10000 study.json", "--every must be 1 to 9999"),
    ("study.json --every -10", "--every must be 1 to 9999"),
    ("--every 2.5 study.json", "--every has to be an integer"),
    ("--every ten study.json", "--every has to be an integer"),
    ("--every 0 --every 5 study.json", "--every was given twice"),
    ("study.json --every", "--every needs a value after it: N"),
    ("--every study.json", "expected both a number after --every and a STUDY"),
    ("--every -", "expected both a number after --every and a STUDY"),
  ] {
    expect run_dike(command, json.encode(base))
      == CommandResult { exit_code: 2, stderr: "dike: {reason} (see --help)\n" }
  }

  expect not run_dike("", json.encode(base)).stderr.contains("--every")
}
