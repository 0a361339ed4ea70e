// The two kinds of ring that README.md calls hard for the search.
import server/scenarios
import ../main { expect_report }
import ../samples { curve_of, raises_of }
import ../study { Section, Study }

const north = Section {
  name: "North",
  height_cm: 500,
  max_height_cm: 650,
  failure_curve: curve_of([(500, 0.0014), (540, 0.00014)]),
  cost_per_cm: 0.2,
  fixed_cost: 20.0,
  decided_raises: raises_of([(2035, 40)]),
}

const south = Section { ..north, name: "South", decided_raises: raises_of([(2044, 40)]) }

// The limit is 1 in 100, so it's the damage that calls for raises.
const base = Study {
  first_year: 2030,
  last_year: 2100,
  sea_rise_cm_per_year: 0.5,
  economic_growth_percent: 1.0,
  discount_rate_percent: 7.0,
  flood_damage: 20000.0,
  max_flood_probability: 0.01,
  step_cm: 10,
  min_years_between_raises: 5,
  setup_cost: 250.0,
  sections: [north, south],
}

test "two sections join each other's decided works, in place of a third" with scenarios {
  expect_report("--every 50 study.json", base, 0, """
    Acceptable: the flood probability is within the limit of 1 in 100 in every year.

    Cost, discounted to 2030
    Construction           339.05
    Expected flood damage  154.69
    Total                  493.74
    Joint works save 275.20 in setup.
    With a free hand the total would be 330.56, within the limit.

    Construction calendar
    Year  Work         Raise cm   Height cm    Cost  Year's cost
    2035  Joint setup                        250.00       308.00
            North           +40  500 -> 540   28.00               decided
            South           +50  500 -> 550   30.00
    2044  Joint setup                        250.00       308.00
            North           +50  540 -> 590   30.00
            South           +40  550 -> 590   28.00               decided

    Sections that reach their height cap
    None.

    Weakest section
    Period     Section  Highest risk
    2030-2100  North        1 in 636

    Yearly risk
    Year  Flood probability  Expected damage  Weakest
    2030           1 in 714            28.00  North
    2034           1 in 636            32.69  North
    2035         1 in 6,185             3.40  North
    2043         1 in 4,913             4.63  North
    2044        1 in 84,893             0.27  North
    2050        1 in 71,428             0.34  North
    2100        1 in 16,938             2.37  North

    """)
}

test "sections that differ join each other's decided works too" with scenarios {
  later = Section {
    ..north,
    failure_curve: curve_of([(500, 0.0015), (540, 0.00015)]),
    cost_per_cm: 0.3,
    fixed_cost: 10.0,
    decided_raises: raises_of([(2047, 50)]),
  }

  sooner = Section {
    ..south,
    failure_curve: curve_of([(500, 0.002), (540, 0.0002)]),
    decided_raises: raises_of([(2035, 40)]),
  }

  study = Study {
    ..base,
    discount_rate_percent: 4.0,
    flood_damage: 10000.0,
    sections: [later, sooner],
  }

  expect_report("--every 50 study.json", study, 0, """
    Acceptable: the flood probability is within the limit of 1 in 100 in every year.

    Cost, discounted to 2030
    Construction           404.18
    Expected flood damage  128.24
    Total                  532.42
    Joint works save 333.83 in setup.
    With a free hand the total would be 332.47, within the limit.

    Construction calendar
    Year  Work         Raise cm   Height cm    Cost  Year's cost
    2035  Joint setup                        250.00       300.00
            North           +40  500 -> 540   22.00
            South           +40  500 -> 540   28.00               decided
    2047  Joint setup                        250.00       307.00
            North           +50  540 -> 590   25.00               decided
            South           +60  540 -> 600   32.00

    Sections that reach their height cap
    None.

    Weakest section
    Period     Section  Highest risk
    2030-2046  South        1 in 445
    2047-2100  North     1 in 15,809

    Yearly risk
    Year  Flood probability  Expected damage  Weakest
    2030           1 in 500            20.00  South
    2034           1 in 445            23.35  South
    2035         1 in 4,329             2.43  South
    2046         1 in 3,154             3.72  South
    2047        1 in 72,678             0.16  North
    2050        1 in 66,666             0.18  North
    2100        1 in 15,809             1.27  North

    """)
}

test "under a long gap, a section doesn't wait for another's work" with scenarios {
  bank = Section {
    name: "Bank",
    height_cm: 500,
    max_height_cm: 800,
    failure_curve: curve_of([(500, 0.005), (530, 0.0005)]),
    cost_per_cm: 0.1,
    fixed_cost: 5.0,
    cost_growth_percent_per_cm: 1.0,
  }

  quay = Section {
    name: "Quay",
    height_cm: 500,
    max_height_cm: 550,
    failure_curve: curve_of([(500, 0.0001), (540, 0.00001)]),
    cost_per_cm: 1.0,
    fixed_cost: 100.0,
  }

  study = Study {
    ..base,
    last_year: 2080,
    sea_rise_cm_per_year: 1.5,
    economic_growth_percent: 3.0,
    min_years_between_raises: 30,
    setup_cost: 0.0,
    sections: [bank, quay],
  }

  expect_report("--every 50 study.json", study, 0, """
    Acceptable: the flood probability is within the limit of 1 in 100 in every year.

    Cost, discounted to 2030
    Construction            91.40
    Expected flood damage   68.57
    Total                  159.97

    Construction calendar
    Year  Work    Raise cm   Height cm    Cost  Year's cost
    2030  Setup                           0.00        34.28
            Bank       +90  500 -> 590   34.28
    2045  Setup                           0.00       150.00
            Quay       +50  500 -> 550  150.00
    2060  Setup                           0.00        20.91
            Bank       +20  590 -> 610   20.91

    Sections that reach their height cap
    Section  From  Height cm  Cap cm
    Quay     2045        550     550

    Weakest section
    Period     Section  Highest risk
    2030-2044  Quay       1 in 2,985
    2045-2059  Bank       1 in 7,096
    2060-2080  Quay       1 in 2,371

    Yearly risk
    Year  Flood probability  Expected damage  Weakest
    2030        1 in 10,000             2.00  Quay
    2044         1 in 2,985            10.13  Quay
    2045        1 in 35,565             0.88  Bank
    2050        1 in 20,000             1.81  Bank
    2059         1 in 7,096             6.64  Bank
    2060        1 in 13,335             3.64  Quay
    2080         1 in 2,371            36.97  Quay

    """)
}
