// Dikes that stand exactly at the limit, or barely over it.
import server/scenarios
import ../main { expect_report }
import ../samples { curve_of }
import ../study { Section, Study }

// Fails exactly once in 100,000 years at 650 cm, where rounding makes it a little likelier.
const north = Section {
  name: "North",
  height_cm: 650,
  max_height_cm: 700,
  failure_curve: curve_of([(500, 0.01), (550, 0.001)]),
  cost_per_cm: 1.0,
  fixed_cost: 5.0,
}

// Stands over a limit of 0.001 by a ten-billionth of it.
const barely_over = Section {
  name: "North",
  height_cm: 500,
  max_height_cm: 530,
  failure_curve: curve_of([(500, 0.0010000000001), (550, 0.0001)]),
  cost_per_cm: 1.0,
  fixed_cost: 5.0,
}

const base = Study {
  first_year: 2030,
  last_year: 2031,
  sea_rise_cm_per_year: 0.0,
  economic_growth_percent: 0.0,
  discount_rate_percent: 4.0,
  flood_damage: 10000.0,
  max_flood_probability: 0.00001,
  step_cm: 10,
  min_years_between_raises: 5,
  setup_cost: 20.0,
  sections: [north],
}

test "a dike that's capped exactly at the limit is acceptable" with scenarios {
  study = Study { ..base, sections: [Section { ..north, max_height_cm: 650 }] }
  expect_report("-", study, 0, """
    Acceptable: the flood probability is within the limit of 1 in 100,000 in every year.

    Cost, discounted to 2030
    Construction           0.00
    Expected flood damage  0.20
    Total                  0.20

    Construction calendar
    No section is raised.

    Sections that reach their height cap
    Section  From  Height cm  Cap cm
    North    2030        650     650

    Weakest section
    Period     Section  Highest risk
    2030-2031  North    1 in 100,000

    Yearly risk
    Year  Flood probability  Expected damage  Weakest
    2030       1 in 100,000             0.10  North
    2031       1 in 100,000             0.10  North

    """)
}

test "a dike that ends exactly at the limit isn't raised" with scenarios {
  higher = Section { ..north, height_cm: 652 }
  study = Study { ..base, last_year: 2032, sea_rise_cm_per_year: 1.0, sections: [higher] }
  expect_report("-", study, 0, """
    Acceptable: the flood probability is within the limit of 1 in 100,000 in every year.

    Cost, discounted to 2030
    Construction           0.00
    Expected flood damage  0.28
    Total                  0.28

    Construction calendar
    No section is raised.

    Sections that reach their height cap
    None.

    Weakest section
    Period     Section  Highest risk
    2030-2032  North    1 in 100,000

    Yearly risk
    Year  Flood probability  Expected damage  Weakest
    2030       1 in 109,647             0.09  North
    2031       1 in 104,712             0.10  North
    2032       1 in 100,000             0.10  North

    """)
}

test "a raise waits until the year after the dike is exactly at the limit" with scenarios {
  higher = Section { ..north, height_cm: 652 }
  study = Study { ..base, last_year: 2034, sea_rise_cm_per_year: 1.0, sections: [higher] }
  expect_report("-", study, 0, """
    Acceptable: the flood probability is within the limit of 1 in 100,000 in every year.

    Cost, discounted to 2030
    Construction           31.11
    Expected flood damage   0.39
    Total                  31.51

    Construction calendar
    Year  Work     Raise cm   Height cm   Cost  Year's cost
    2033  Setup                          20.00        35.00
            North       +10  652 -> 662  15.00

    Sections that reach their height cap
    None.

    Weakest section
    Period     Section  Highest risk
    2030-2034  North    1 in 100,000

    Yearly risk
    Year  Flood probability  Expected damage  Weakest
    2030       1 in 109,647             0.09  North
    2031       1 in 104,712             0.10  North
    2032       1 in 100,000             0.10  North
    2033       1 in 151,356             0.07  North
    2034       1 in 144,543             0.07  North

    """)
}

test "a year that's exactly at the limit isn't counted, named or marked" with scenarios {
  capped = Section { ..north, height_cm: 652, max_height_cm: 652 }
  study = Study { ..base, last_year: 2033, sea_rise_cm_per_year: 1.0, sections: [capped] }
  expect_report("-", study, 1, """
    NOT ACCEPTABLE: the flood probability is over the limit of 1 in 100,000 in 1 year, first in 2033.
    Even at its cap, North is over the limit in 2033.

    Cost, discounted to 2030
    Construction           0.00
    Expected flood damage  0.37
    Total                  0.37

    Construction calendar
    No section is raised.

    Sections that reach their height cap
    Section  From  Height cm  Cap cm
    North    2030        652     652

    Weakest section
    Period     Section  Highest risk
    2030-2033  North     1 in 95,499

    Yearly risk
    Year  Flood probability  Expected damage  Weakest
    2030       1 in 109,647             0.09  North
    2031       1 in 104,712             0.10  North
    2032       1 in 100,000             0.10  North
    2033        1 in 95,499             0.10  North    OVER LIMIT

    """)
}

test "a section that's exactly as safe as the capped one isn't raised" with scenarios {
  quay = Section {
    ..north,
    name: "Quay",
    height_cm: 400,
    max_height_cm: 400,
    failure_curve: curve_of([(400, 0.00001), (450, 0.000001)]),
  }

  study = Study { ..base, max_flood_probability: 0.000001, sections: [quay, north] }
  expect_report("-", study, 1, """
    NOT ACCEPTABLE: the flood probability is over the limit of 1 in 1,000,000 in 2 years, first in 2030.
    Even at its cap, Quay is over the limit in 2030.
    This calendar leaves North over the limit, first in 2030.

    Cost, discounted to 2030
    Construction           0.00
    Expected flood damage  0.20
    Total                  0.20

    Construction calendar
    No section is raised.

    Sections that reach their height cap
    Section  From  Height cm  Cap cm
    Quay     2030        400     400

    Weakest section
    Period     Section  Highest risk
    2030-2031  Quay     1 in 100,000

    Yearly risk
    Year  Flood probability  Expected damage  Weakest
    2030       1 in 100,000             0.10  Quay     OVER LIMIT
    2031       1 in 100,000             0.10  Quay     OVER LIMIT

    """)
}

test "exact odds are printed as they are, whatever the limit is" with scenarios {
  study = Study {
    ..base,
    last_year: 2032,
    sea_rise_cm_per_year: 1.0,
    max_flood_probability: 0.001,
    sections: [Section { ..north, height_cm: 651 }],
  }

  expect_report("-", study, 0, """
    Acceptable: the flood probability is within the limit of 1 in 1,000 in every year.

    Cost, discounted to 2030
    Construction           0.00
    Expected flood damage  0.29
    Total                  0.29

    Construction calendar
    No section is raised.

    Sections that reach their height cap
    None.

    Weakest section
    Period     Section  Highest risk
    2030-2032  North     1 in 95,499

    Yearly risk
    Year  Flood probability  Expected damage  Weakest
    2030       1 in 104,712             0.10  North
    2031       1 in 100,000             0.10  North
    2032        1 in 95,499             0.10  North

    """)
}

test "a dike that's capped barely over the limit isn't acceptable" with scenarios {
  capped = Section { ..barely_over, max_height_cm: 500 }
  study = Study { ..base, max_flood_probability: 0.001, sections: [capped] }
  expect_report("-", study, 1, """
    NOT ACCEPTABLE: the flood probability is over the limit of 1 in 1,000 in 2 years, first in 2030.
    Even at its cap, North is over the limit in 2030.

    Cost, discounted to 2030
    Construction            0.00
    Expected flood damage  19.62
    Total                  19.62

    Construction calendar
    No section is raised.

    Sections that reach their height cap
    Section  From  Height cm  Cap cm
    North    2030        500     500

    Weakest section
    Period     Section  Highest risk
    2030-2031  North        1 in 999

    Yearly risk
    Year  Flood probability  Expected damage  Weakest
    2030           1 in 999            10.00  North    OVER LIMIT
    2031           1 in 999            10.00  North    OVER LIMIT

    """)
}

test "a dike that's barely over the limit is raised" with scenarios {
  study = Study { ..base, max_flood_probability: 0.001, sections: [barely_over] }
  expect_report("-", study, 0, """
    Acceptable: the flood probability is within the limit of 1 in 1,000 in every year.

    Cost, discounted to 2030
    Construction           35.00
    Expected flood damage  12.38
    Total                  47.38

    Construction calendar
    Year  Work     Raise cm   Height cm   Cost  Year's cost
    2030  Setup                          20.00        35.00
            North       +10  500 -> 510  15.00

    Sections that reach their height cap
    None.

    Weakest section
    Period     Section  Highest risk
    2030-2031  North      1 in 1,584

    Yearly risk
    Year  Flood probability  Expected damage  Weakest
    2030         1 in 1,584             6.31  North
    2031         1 in 1,584             6.31  North

    """)
}
