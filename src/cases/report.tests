// The report's rarer lines and figures.
import server/scenarios
import ../main { expect_report }
import ../samples { curve_of }
import ../study { Section, Study }

const north = Section {
  name: "North",
  height_cm: 490,
  max_height_cm: 570,
  failure_curve: curve_of([(500, 0.001), (550, 0.0001)]),
  cost_per_cm: 1.0,
  fixed_cost: 5.0,
}

const base = Study {
  first_year: 2030,
  last_year: 2035,
  sea_rise_cm_per_year: 4.0,
  economic_growth_percent: 2.0,
  discount_rate_percent: 4.0,
  flood_damage: 3000.0,
  max_flood_probability: 0.001,
  step_cm: 20,
  min_years_between_raises: 3,
  setup_cost: 10.0,
  sections: [north],
}

test "a section is named again if the calendar leaves it over sooner than its cap would"
    with scenarios {
  quay = Section {
    ..north,
    name: "Quay",
    height_cm: 403,
    max_height_cm: 403,
    failure_curve: curve_of([(400, 0.001), (450, 0.0001)]),
  }

  south = Section {
    ..north,
    name: "South",
    height_cm: 640,
    max_height_cm: 660,
    failure_curve: curve_of([(600, 0.001), (650, 0.0001)]),
  }

  study = Study {
    ..base,
    last_year: 2036,
    sea_rise_cm_per_year: 5.0,
    economic_growth_percent: 0.0,
    flood_damage: 1000.0,
    step_cm: 10,
    min_years_between_raises: 5,
    sections: [Section { ..north, height_cm: 512, max_height_cm: 522 }, quay, south],
  }

  expect_report("-", study, 1, """
    NOT ACCEPTABLE: the flood probability is over the limit of 1 in 1,000 in 6 years, first in 2031.
    Even at its cap, North is over the limit in 2035.
    Even at its cap, Quay is over the limit in 2031.
    This calendar leaves North over the limit, first in 2033.

    Cost, discounted to 2030
    Construction            0.00
    Expected flood damage  11.62
    Total                  11.62

    Construction calendar
    No section is raised.

    Sections that reach their height cap
    Section  From  Height cm  Cap cm
    Quay     2030        403     403

    Weakest section
    Period     Section  Highest risk
    2030-2036  Quay         1 in 288

    Yearly risk
    Year  Flood probability  Expected damage  Weakest
    2030         1 in 1,148             0.87  Quay
    2031           1 in 912             1.10  Quay     OVER LIMIT
    2032           1 in 724             1.38  Quay     OVER LIMIT
    2033           1 in 575             1.74  Quay     OVER LIMIT
    2034           1 in 457             2.19  Quay     OVER LIMIT
    2035           1 in 363             2.75  Quay     OVER LIMIT
    2036           1 in 288             3.47  Quay     OVER LIMIT

    """)
}
