// The study of examples/polder.json, with other caps.
import json
import server/scenarios
import ../main { expect_report, run_dike }
import ../samples { curve_of }
import ../study { Section, Study }

const wall = Section {
  name: "Sea wall",
  height_cm: 720,
  max_height_cm: 1000,
  failure_curve: curve_of([(700, 0.0005), (790, 0.00005)]),
  cost_per_cm: 0.6,
  fixed_cost: 12.0,
  cost_growth_percent_per_cm: 0.2,
}

const bend = Section {
  name: "River bend",
  height_cm: 540,
  max_height_cm: 800,
  failure_curve: curve_of([(500, 0.003), (560, 0.0003), (700, 0.000004)]),
  cost_per_cm: 0.35,
  fixed_cost: 6.0,
  cost_growth_percent_per_cm: 0.15,
}

const harbor = Section {
  name: "Old harbor",
  height_cm: 610,
  max_height_cm: 750,
  failure_curve: curve_of([(600, 0.0002), (660, 0.00002)]),
  cost_per_cm: 0.5,
  fixed_cost: 20.0,
}

const base = Study {
  first_year: 2030,
  last_year: 2150,
  sea_rise_cm_per_year: 0.8,
  economic_growth_percent: 1.8,
  discount_rate_percent: 4.0,
  flood_damage: 12000.0,
  max_flood_probability: 0.001,
  step_cm: 10,
  min_years_between_raises: 15,
  setup_cost: 25.0,
  sections: [wall, bend, harbor],
}

test "the verdict names the sections that the calendar leaves over the limit" with scenarios {
  study = Study { ..base, sections: [wall, bend, Section { ..harbor, max_height_cm: 610 }] }
  outcome = run_dike("--every 25 -", json.encode(study))
  expect outcome.exit_code == 1 and outcome.stdout.count("OVER LIMIT") == 56
  expect outcome.stdout.starts_with("""
    NOT ACCEPTABLE: the flood probability is over the limit of 1 in 1,000 in 56 years, first in 2095.
    Even at its cap, Old harbor is over the limit in 2095.
    This calendar leaves Sea wall over the limit, first in 2127.
    This calendar leaves River bend over the limit, first in 2107.

    Cost, discounted to 2030
    Construction            82.18
    Expected flood damage  364.78
    Total                  446.96
    Joint works save 25.00 in setup.

    Construction calendar
    Year  Work          Raise cm   Height cm   Cost  Year's cost
    2030  Joint setup                         25.00        82.18
            Sea wall         +30  720 -> 750  31.85
            River bend       +50  540 -> 590  25.33

    Sections that reach their height cap
    Section     From  Height cm  Cap cm
    Old harbor  2030        610     610

    Weakest section
    Period     Section     Highest risk
    2030-2032  Sea wall      1 in 6,899
    2033-2150  Old harbor      1 in 184

    Yearly risk
    Year  Flood probability  Expected damage  Weakest
    2030         1 in 7,187             1.67  Sea wall
    2050         1 in 3,971             4.32  Old harbor
    2075         1 in 1,843            14.53  Old harbor
    2095           1 in 997            38.35  Old harbor  OVER LIMIT

    """)
}

test "a section whose centimeters are free is raised no further than helps" with scenarios {
  sections: List<Section> = [
    Section { ..wall, max_height_cm: 770 },
    Section { ..bend, max_height_cm: 600 },
    Section { ..harbor, max_height_cm: 1500, cost_per_cm: 0.0 },
  ]
  study = Study { ..base, last_year: 2060, flood_damage: 120000.0, sections }
  expect_report("--every 10 study.json", study, 0, """
    Acceptable: the flood probability is within the limit of 1 in 1,000 in every year.

    Cost, discounted to 2030
    Construction           120.95
    Expected flood damage  341.63
    Total                  462.58
    Joint works save 50.00 in setup.

    Construction calendar
    Year  Work          Raise cm   Height cm   Cost  Year's cost
    2030  Joint setup                         25.00       120.95
            Sea wall         +50  720 -> 770  46.41
            River bend       +60  540 -> 600  29.54
            Old harbor       +20  610 -> 630  20.00

    Sections that reach their height cap
    Section     From  Height cm  Cap cm
    Sea wall    2030        770     770
    River bend  2030        600     600

    Weakest section
    Period     Section     Highest risk
    2030-2060  River bend    1 in 5,459

    Yearly risk
    Year  Flood probability  Expected damage  Weakest
    2030        1 in 11,444            10.49  River bend
    2040         1 in 8,942            16.04  River bend
    2050         1 in 6,987            24.54  River bend
    2060         1 in 5,459            37.54  River bend

    """)
}
