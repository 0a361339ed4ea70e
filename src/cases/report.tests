// The report's rarer lines and figures.
import server/scenarios
import ../main { expect_report }
import ../samples { curve_of, raises_of }
import ../study { Section, Study }

const north = Section {
  name: "North",
  height_cm: 490,
  max_height_cm: 570,
  failure_curve: curve_of([(500, 0.001), (550, 0.0001)]),
  cost_per_cm: 1.0,
  fixed_cost: 5.0,
}

const base = Study {
  first_year: 2030,
  last_year: 2035,
  sea_rise_cm_per_year: 4.0,
  economic_growth_percent: 2.0,
  discount_rate_percent: 4.0,
  flood_damage: 3000.0,
  max_flood_probability: 0.001,
  step_cm: 20,
  min_years_between_raises: 3,
  setup_cost: 10.0,
  sections: [north],
}

test "a section is named again if the calendar leaves it over sooner than its cap would"
    with scenarios {
  quay = Section {
    ..north,
    name: "Quay",
    height_cm: 403,
    max_height_cm: 403,
    failure_curve: curve_of([(400, 0.001), (450, 0.0001)]),
  }

  south = Section {
    ..north,
    name: "South",
    height_cm: 640,
    max_height_cm: 660,
    failure_curve: curve_of([(600, 0.001), (650, 0.0001)]),
  }

  study = Study {
    ..base,
    last_year: 2036,
    sea_rise_cm_per_year: 5.0,
    economic_growth_percent: 0.0,
    flood_damage: 1000.0,
    step_cm: 10,
    min_years_between_raises: 5,
    sections: [Section { ..north, height_cm: 512, max_height_cm: 522 }, quay, south],
  }

  expect_report("-", study, 1, """
    NOT ACCEPTABLE: the flood probability is over the limit of 1 in 1,000 in 6 years, first in 2031.
    Even at its cap, North is over the limit in 2035.
    Even at its cap, Quay is over the limit in 2031.
    This calendar leaves North over the limit, first in 2033.

    Cost, discounted to 2030
    Construction            0.00
    Expected flood damage  11.62
    Total                  11.62

    Construction calendar
    No section is raised.

    Sections that reach their height cap
    Section  From  Height cm  Cap cm
    Quay     2030        403     403

    Weakest section
    Period     Section  Highest risk
    2030-2036  Quay         1 in 288

    Yearly risk
    Year  Flood probability  Expected damage  Weakest
    2030         1 in 1,148             0.87  Quay
    2031           1 in 912             1.10  Quay     OVER LIMIT
    2032           1 in 724             1.38  Quay     OVER LIMIT
    2033           1 in 575             1.74  Quay     OVER LIMIT
    2034           1 in 457             2.19  Quay     OVER LIMIT
    2035           1 in 363             2.75  Quay     OVER LIMIT
    2036           1 in 288             3.47  Quay     OVER LIMIT

    """)
}

test "a section can be held back by its last raise, and later by its cap" with scenarios {
  recent = Section { ..north, height_cm: 505, max_height_cm: 525, last_raised_year: 2029 }
  study = Study { ..base, sea_rise_cm_per_year: 6.0, sections: [recent] }
  expect_report("study.json", study, 1, """
    NOT ACCEPTABLE: the flood probability is over the limit of 1 in 1,000 in 2 years, first in 2031.
    Even at its cap, North is over the limit in 2035.
    Even at 505 cm, the most it can be by then, North is over the limit in 2031.

    Cost, discounted to 2030
    Construction           32.36
    Expected flood damage  15.18
    Total                  47.54

    Construction calendar
    Year  Work     Raise cm   Height cm   Cost  Year's cost
    2032  Setup                          10.00        35.00
            North       +20  505 -> 525  25.00

    Sections that reach their height cap
    Section  From  Height cm  Cap cm
    North    2032        525     525

    Weakest section
    Period     Section  Highest risk
    2030-2035  North        1 in 794

    Yearly risk
    Year  Flood probability  Expected damage  Weakest
    2030         1 in 1,258             2.38  North
    2031           1 in 954             3.20  North    OVER LIMIT
    2032         1 in 1,819             1.72  North
    2033         1 in 1,380             2.31  North
    2034         1 in 1,047             3.10  North
    2035           1 in 794             4.17  North    OVER LIMIT

    """)
}

test "of two sections that tie for weakest, the first is named" with scenarios {
  west = Section {
    name: "West",
    height_cm: 710,
    max_height_cm: 790,
    failure_curve: curve_of([(700, 0.001), (750, 0.0001)]),
    cost_per_cm: 1.0,
  }

  east = Section {
    name: "East",
    height_cm: 410,
    max_height_cm: 490,
    failure_curve: curve_of([(350, 0.01), (450, 0.0001)]),
    cost_per_cm: 0.5,
  }

  study = Study { ..base, setup_cost: 0.0, sections: [west, east] }
  expect_report("study.json", study, 0, """
    Acceptable: the flood probability is within the limit of 1 in 1,000 in every year.

    Cost, discounted to 2030
    Construction           28.85
    Expected flood damage   8.24
    Total                  37.09

    Construction calendar
    Year  Work         Raise cm   Height cm   Cost  Year's cost
    2031  Joint setup                         0.00        30.00
            West            +20  710 -> 730  20.00
            East            +20  410 -> 430  10.00

    Sections that reach their height cap
    None.

    Weakest section
    Period     Section  Highest risk
    2030-2035  West       1 in 1,584

    Yearly risk
    Year  Flood probability  Expected damage  Weakest
    2030         1 in 1,584             1.89  West
    2031         1 in 3,311             0.92  West
    2032         1 in 2,754             1.13  West
    2033         1 in 2,290             1.39  West
    2034         1 in 1,905             1.70  West
    2035         1 in 1,584             2.09  West

    """)
}

test "a study may start in year 0, and have negative rates" with scenarios {
  study = Study {
    ..base,
    first_year: 0,
    last_year: 4,
    sea_rise_cm_per_year: -2.0,
    economic_growth_percent: -3.0,
    discount_rate_percent: -1.0,
  }

  expect_report("study.json", study, 0, """
    Acceptable: the flood probability is within the limit of 1 in 1,000 in every year.

    Cost, discounted to 0
    Construction           35.00
    Expected flood damage   7.65
    Total                  42.65

    Construction calendar
    Year  Work     Raise cm   Height cm   Cost  Year's cost
    0     Setup                          10.00        35.00
            North       +20  490 -> 510  25.00

    Sections that reach their height cap
    None.

    Weakest section
    Period  Section  Highest risk
    0-4     North      1 in 1,584

    Yearly risk
    Year  Flood probability  Expected damage  Weakest
    0            1 in 1,584             1.89  North
    1            1 in 1,737             1.67  North
    2            1 in 1,905             1.48  North
    3            1 in 2,089             1.31  North
    4            1 in 2,290             1.16  North

    """)
}

test "the shortest odds have two decimals, and the longest end at a trillion" with scenarios {
  gap = Section {
    name: "Gap",
    height_cm: 500,
    max_height_cm: 1000,
    failure_curve: curve_of([(510, 1.0), (520, 1.0), (550, 0.1)]),
    cost_per_cm: 1.0,
    decided_raises: raises_of([(2031, 40), (2033, 400)]),
  }

  study = Study {
    ..base,
    last_year: 2033,
    sea_rise_cm_per_year: 1.0,
    min_years_between_raises: 2,
    first_open_year: 2034,
    sections: [gap],
  }

  expect_report("study.json", study, 1, """
    NOT ACCEPTABLE: the flood probability is over the limit of 1 in 1,000 in 3 years, first in 2030.
    Even at 500 cm, the most it can be by then, Gap is over the limit in 2030.

    Cost, discounted to 2030
    Construction             412.57
    Expected flood damage  4,409.33
    Total                  4,821.90
    With a free hand the total would be 136.08, within the limit.

    Construction calendar
    Year  Work   Raise cm   Height cm    Cost  Year's cost
    2031  Setup                         10.00        50.00
            Gap       +40  500 -> 540   40.00               decided
    2033  Setup                         10.00       410.00
            Gap      +400  540 -> 940  400.00               decided

    Sections that reach their height cap
    None.

    Weakest section
    Period     Section  Highest risk
    2030-2033  Gap         1 in 1.00

    Yearly risk
    Year             Flood probability  Expected damage  Weakest
    2030                     1 in 1.00         3,000.00  Gap      OVER LIMIT
    2031                     1 in 4.29           711.85  Gap      OVER LIMIT
    2032                     1 in 3.98           784.01  Gap      OVER LIMIT
    2033  under 1 in 1,000,000,000,000             0.00  Gap

    """)
}

test "a decided raise is costed from the height that an added one leaves" with scenarios {
  decided = Section {
    ..north,
    max_height_cm: 590,
    cost_growth_percent_per_cm: 1.0,
    decided_raises: raises_of([(2034, 20)]),
  }

  study = Study { ..base, sea_rise_cm_per_year: 2.0, sections: [decided] }
  expect_report("study.json", study, 0, """
    Acceptable: the flood probability is within the limit of 1 in 1,000 in every year.

    Cost, discounted to 2030
    Construction           80.87
    Expected flood damage  10.56
    Total                  91.43
    With a free hand the total would be 54.23, within the limit.

    Construction calendar
    Year  Work     Raise cm   Height cm   Cost  Year's cost
    2030  Setup                          10.00        40.50
            North       +20  490 -> 510  30.50
    2034  Setup                          10.00        47.22
            North       +20  510 -> 530  37.22               decided

    Sections that reach their height cap
    None.

    Weakest section
    Period     Section  Highest risk
    2030-2035  North      1 in 1,202

    Yearly risk
    Year  Flood probability  Expected damage  Weakest
    2030         1 in 1,584             1.89  North
    2031         1 in 1,445             2.12  North
    2032         1 in 1,318             2.37  North
    2033         1 in 1,202             2.65  North
    2034         1 in 2,754             1.18  North
    2035         1 in 2,511             1.32  North

    """)
}
