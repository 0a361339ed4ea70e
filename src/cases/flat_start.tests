// Failure curves that start flat.
import json
import server/scenarios { CommandResult }
import ../main { expect_report, run_dike }
import ../samples { curve_of }
import ../study { Section, Study }

const meadow = Section {
  name: "Meadow",
  height_cm: 500,
  max_height_cm: 800,
  failure_curve: curve_of([(500, 0.001), (520, 0.001), (600, 0.0001)]),
  cost_per_cm: 1.0,
}

const base = Study {
  first_year: 2030,
  last_year: 2150,
  sea_rise_cm_per_year: 2.0,
  economic_growth_percent: 1.8,
  discount_rate_percent: 4.0,
  flood_damage: 100.0,
  max_flood_probability: 0.001,
  step_cm: 10,
  min_years_between_raises: 15,
  setup_cost: 25.0,
  sections: [meadow],
}

test "a study is refused if the sea takes a section below a curve that starts flat" with scenarios {
  expect run_dike("-", json.encode(base)) == CommandResult {
    exit_code: 2,
    stderr: "dike: Meadow: the failure curve starts flat at 500 cm, and the present height less "
      + "the sea's rise is below that in 2031: add a lower point to the curve\n",
  }
}

test "a section may end exactly at the first point of a curve that starts flat" with scenarios {
  study = Study { ..base, last_year: 2040, sections: [Section { ..meadow, height_cm: 520 }] }
  expect_report("--every 5 study.json", study, 0, """
    Acceptable: the flood probability is within the limit of 1 in 1,000 in every year.

    Cost, discounted to 2030
    Construction           0.00
    Expected flood damage  0.99
    Total                  0.99

    Construction calendar
    No section is raised.

    Sections that reach their height cap
    None.

    Weakest section
    Period     Section  Highest risk
    2030-2040  Meadow     1 in 1,000

    Yearly risk
    Year  Flood probability  Expected damage  Weakest
    2030         1 in 1,000             0.10  Meadow
    2035         1 in 1,000             0.11  Meadow
    2040         1 in 1,000             0.12  Meadow

    """)
}
