// Studies for the tests of every module.
import ./curve { Point }
import ./study { Section, Study }

// A section at 500 cm that fails once in 1,000 years, and ten times less often for each 50 cm more.
pub fn sample_section(name: Str) -> Section {
  Section {
    name,
    height_cm: 500,
    max_height_cm: 700,
    failure_curve: [
      Point { height_cm: 500, probability: 0.001 },
      Point { height_cm: 550, probability: 0.0001 },
    ],
    cost_per_cm: 1.0,
    fixed_cost: 5.0,
  }
}

// Two such sections for six years, in a world where nothing changes.
pub fn sample_study() -> Study {
  Study {
    first_year: 2030,
    last_year: 2035,
    sea_rise_cm_per_year: 0.0,
    economic_growth_percent: 0.0,
    discount_rate_percent: 0.0,
    flood_damage: 1000.0,
    max_flood_probability: 0.001,
    step_cm: 50,
    min_years_between_raises: 3,
    setup_cost: 20.0,
    sections: [sample_section("North"), sample_section("South")],
  }
}

pub fn is_about(actual: F64, expected: F64) -> Bool {
  (actual - expected).abs() <= expected.abs() * 1e-9
}
