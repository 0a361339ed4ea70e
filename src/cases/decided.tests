// Past and decided raises, and the first open year.
import json
import server/scenarios { CommandResult }
import ../main { expect_report, run_dike }
import ../samples { curve_of, raises_of }
import ../study { Section, Study }

const north = Section {
  name: "North",
  height_cm: 530,
  max_height_cm: 630,
  failure_curve: curve_of([(400, 0.01), (500, 0.001)]),
  cost_per_cm: 0.5,
  fixed_cost: 5.0,
}

const south = Section {
  name: "South",
  height_cm: 645,
  max_height_cm: 725,
  failure_curve: curve_of([(500, 0.01), (600, 0.001)]),
  cost_per_cm: 0.5,
  fixed_cost: 5.0,
}

// Unless they're raised, North goes over the limit in 2034, and South in 2036.
const base = Study {
  first_year: 2030,
  last_year: 2037,
  sea_rise_cm_per_year: 8.0,
  economic_growth_percent: 2.0,
  discount_rate_percent: 4.0,
  flood_damage: 3000.0,
  max_flood_probability: 0.001,
  step_cm: 20,
  min_years_between_raises: 3,
  setup_cost: 20.0,
  sections: [north, south],
}

test "raises that conflict are refused by their section's name, with exit code 2" with scenarios {
  hasty = Section { ..south, last_raised_year: 2029, decided_raises: raises_of([(2031, 20)]) }
  expect run_dike("-", json.encode(Study { ..base, sections: [north, hasty] })) == CommandResult {
    exit_code: 2,
    stderr: "dike: South: the raises in 2029 and 2031 are closer than the minimum gap of 3 years\n",
  }

  tall = Section { ..north, decided_raises: raises_of([(2031, 60), (2035, 60)]) }
  expect run_dike("-", json.encode(Study { ..base, sections: [tall, south] })) == CommandResult {
    exit_code: 2,
    stderr: "dike: North: the decided raises take it to 650 cm, past its cap of 630 cm\n",
  }
}

test "another section joins a decided raise, and shares its setup" with scenarios {
  decided = Section { ..north, decided_raises: raises_of([(2031, 40)]) }
  study = Study { ..base, sections: [decided, south] }
  expect_report("-", study, 0, """
    Acceptable: the flood probability is within the limit of 1 in 1,000 in every year.

    Cost, discounted to 2030
    Construction           57.69
    Expected flood damage  11.09
    Total                  68.79
    Joint works save 19.23 in setup.
    With a free hand the total would be 65.88, within the limit.

    Construction calendar
    Year  Work         Raise cm   Height cm   Cost  Year's cost
    2031  Joint setup                        20.00        60.00
            North           +40  530 -> 570  25.00               decided
            South           +20  645 -> 665  15.00

    Sections that reach their height cap
    None.

    Weakest section
    Period     Section  Highest risk
    2030       North      1 in 1,995
    2031-2037  South      1 in 1,230

    Yearly risk
    Year  Flood probability  Expected damage  Weakest
    2030         1 in 1,995             1.50  North
    2031         1 in 3,715             0.82  South
    2032         1 in 3,090             1.01  South
    2033         1 in 2,570             1.24  South
    2034         1 in 2,137             1.52  South
    2035         1 in 1,778             1.86  South
    2036         1 in 1,479             2.28  South
    2037         1 in 1,230             2.80  South

    """)
}

test "a past raise counts toward the minimum gap" with scenarios {
  sections: List<Section> = [
    Section { ..north, last_raised_year: 2029 },
    Section { ..south, last_raised_year: 2000 },
  ]
  study = Study { ..base, flood_damage: 60000.0, first_open_year: 2030, sections }
  expect_report("-", study, 0, """
    Acceptable: the flood probability is within the limit of 1 in 1,000 in every year.

    Cost, discounted to 2030
    Construction           110.95
    Expected flood damage  109.73
    Total                  220.68
    Joint works save 18.49 in setup.

    Construction calendar
    Year  Work         Raise cm   Height cm   Cost  Year's cost
    2032  Joint setup                        20.00       120.00
            North          +100  530 -> 630  55.00
            South           +80  645 -> 725  45.00

    Sections that reach their height cap
    Section  From  Height cm  Cap cm
    North    2032        630     630
    South    2032        725     725

    Weakest section
    Period     Section  Highest risk
    2030-2031  North      1 in 1,659
    2032-2037  South      1 in 4,897

    Yearly risk
    Year  Flood probability  Expected damage  Weakest
    2030         1 in 1,995            30.07  North
    2031         1 in 1,659            36.88  North
    2032        1 in 12,302             5.07  South
    2033        1 in 10,232             6.22  South
    2034         1 in 8,511             7.63  South
    2035         1 in 7,079             9.36  South
    2036         1 in 5,888            11.47  South
    2037         1 in 4,897            14.07  South

    """)
}

test "no raise comes before the first open year, even to keep the limit" with scenarios {
  study = Study { ..base, first_open_year: 2035 }
  expect_report("-", study, 1, """
    NOT ACCEPTABLE: the flood probability is over the limit of 1 in 1,000 in 1 year, first in 2034.
    Even at 530 cm, the most it can be by then, North is over the limit in 2034.

    Cost, discounted to 2030
    Construction           49.32
    Expected flood damage  16.20
    Total                  65.52
    Joint works save 16.44 in setup.
    With a free hand the total would be 65.88, within the limit.

    Construction calendar
    Year  Work         Raise cm   Height cm   Cost  Year's cost
    2035  Joint setup                        20.00        60.00
            North           +40  530 -> 570  25.00
            South           +20  645 -> 665  15.00

    Sections that reach their height cap
    None.

    Weakest section
    Period     Section  Highest risk
    2030-2034  North        1 in 954
    2035-2037  South      1 in 1,230

    Yearly risk
    Year  Flood probability  Expected damage  Weakest
    2030         1 in 1,995             1.50  North
    2031         1 in 1,659             1.84  North
    2032         1 in 1,380             2.26  North
    2033         1 in 1,148             2.77  North
    2034           1 in 954             3.40  North    OVER LIMIT
    2035         1 in 1,778             1.86  South
    2036         1 in 1,479             2.28  South
    2037         1 in 1,230             2.80  South

    """)
}

test "if no year is open, the analyst's own plan is priced and judged" with scenarios {
  sections: List<Section> = [
    Section { ..north, decided_raises: raises_of([(2034, 60), (2031, 40)]) },
    Section { ..south, decided_raises: raises_of([(2034, 20)]) },
  ]
  study = Study { ..base, flood_damage: 60000.0, first_open_year: 2038, sections }
  expect_report("-", study, 0, """
    Acceptable: the flood probability is within the limit of 1 in 1,000 in every year.

    Cost, discounted to 2030
    Construction           103.11
    Expected flood damage  254.94
    Total                  358.04
    Joint works save 17.10 in setup.
    With a free hand the total would be 171.55, within the limit.

    Construction calendar
    Year  Work         Raise cm   Height cm   Cost  Year's cost
    2031  Setup                              20.00        45.00
            North           +40  530 -> 570  25.00               decided
    2034  Joint setup                        20.00        70.00
            North           +60  570 -> 630  35.00               decided
            South           +20  645 -> 665  15.00               decided

    Sections that reach their height cap
    Section  From  Height cm  Cap cm
    North    2034        630     630

    Weakest section
    Period     Section  Highest risk
    2030       North      1 in 1,995
    2031-2037  South      1 in 1,230

    Yearly risk
    Year  Flood probability  Expected damage  Weakest
    2030         1 in 1,995            30.07  North
    2031         1 in 2,344            26.11  South
    2032         1 in 1,949            32.01  South
    2033         1 in 1,621            39.26  South
    2034         1 in 2,137            30.38  South
    2035         1 in 1,778            37.25  South
    2036         1 in 1,479            45.68  South
    2037         1 in 1,230            56.02  South

    """)
}

test "room is left for a decided raise, even if that breaks the limit" with scenarios {
  sections: List<Section> = [
    Section { ..north, max_height_cm: 610, decided_raises: raises_of([(2037, 60)]) },
    Section { ..south, max_height_cm: 690 },
  ]
  study = Study { ..base, sea_rise_cm_per_year: 13.0, sections }
  expect_report("-", study, 1, """
    NOT ACCEPTABLE: the flood probability is over the limit of 1 in 1,000 in 4 years, first in 2034.
    Even at 685 cm, with no room for another step, South is over the limit in 2037.
    Even at 550 cm, the most it can be by then, North is over the limit in 2034.

    Cost, discounted to 2030
    Construction            95.14
    Expected flood damage   23.17
    Total                  118.30
    Joint works save 17.78 in setup.
    With a free hand the total would be 86.52, over the limit.

    Construction calendar
    Year  Work         Raise cm   Height cm   Cost  Year's cost
    2033  Joint setup                        20.00        60.00
            North           +20  530 -> 550  15.00
            South           +40  645 -> 685  25.00
    2037  Setup                              20.00        55.00
            North           +60  550 -> 610  35.00               decided

    Sections that reach their height cap
    Section  From  Height cm  Cap cm
    North    2037        610     610
    South    2033        685     690

    Weakest section
    Period     Section  Highest risk
    2030-2036  North        1 in 524
    2037       South        1 in 870

    Yearly risk
    Year  Flood probability  Expected damage  Weakest
    2030         1 in 1,995             1.50  North
    2031         1 in 1,479             2.07  North
    2032         1 in 1,096             2.85  North
    2033         1 in 1,288             2.47  North
    2034           1 in 954             3.40  North    OVER LIMIT
    2035           1 in 707             4.68  North    OVER LIMIT
    2036           1 in 524             6.44  North    OVER LIMIT
    2037           1 in 870             3.96  South    OVER LIMIT

    """)
}

test "a decided raise isn't enlarged, even with no gap" with scenarios {
  study = Study {
    ..base,
    last_year: 2033,
    sea_rise_cm_per_year: 28.0,
    min_years_between_raises: 0,
    sections: [Section { ..north, decided_raises: raises_of([(2032, 20)]) }],
  }

  expect_report("-", study, 0, """
    Acceptable: the flood probability is within the limit of 1 in 1,000 in every year.

    Cost, discounted to 2030
    Construction           75.63
    Expected flood damage   6.41
    Total                  82.03
    With a free hand the total would be 58.88, within the limit.

    Construction calendar
    Year  Work     Raise cm   Height cm   Cost  Year's cost
    2031  Setup                          20.00        45.00
            North       +40  530 -> 570  25.00
    2032  Setup                          20.00        35.00
            North       +20  570 -> 590  15.00               decided

    Sections that reach their height cap
    None.

    Weakest section
    Period     Section  Highest risk
    2030-2033  North      1 in 1,148

    Yearly risk
    Year  Flood probability  Expected damage  Weakest
    2030         1 in 1,995             1.50  North
    2031         1 in 2,630             1.16  North
    2032         1 in 2,187             1.43  North
    2033         1 in 1,148             2.77  North

    """)
}

test "with any --every, a broken limit has its exit code and its marked years" with scenarios {
  // The works come in 2036, so only the limit gives 2034 a row.
  late = Study { ..base, first_open_year: 2036 }
  for interval in [1, 10, 9999] {
    outcome = run_dike("- --every {interval}", json.encode(late))
    marked = outcome.stdout.lines().filter(line => line.ends_with("OVER LIMIT"))
    expect outcome.exit_code == 1 and outcome.stdout.contains("in 2 years, first in 2034.")
    expect marked.map(line => line[..4]) == ["2034", "2035"]
  }
}
