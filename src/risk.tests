import random
import ./samples {
  curve_of, is_about, random_curve, random_schedule, sample_section, sample_study,
  section_of_strength,
}

// North is raised first, and South overtakes it two years later.
fn leapfrog() -> Schedule { [[0, 1, 1, 1, 1, 1], [0, 0, 0, 2, 2, 2]] }

test "the weakest section sets the risk, and a tie goes to the first" {
  expect risk_in(sample_study(), leapfrog(), 0) == YearRisk { weakest: 0, probability: 0.001 }
  expect risk_in(sample_study(), leapfrog(), 1) == YearRisk { weakest: 1, probability: 0.001 }
  expect risk_in(sample_study(), leapfrog(), 3) == YearRisk { weakest: 0, probability: 0.0001 }
}

test "a period ends when another section becomes the weakest" {
  expect periods(yearly_risks(sample_study(), leapfrog())) == [
    Period { first: 0, last: 0, weakest: 0 },
    Period { first: 1, last: 2, weakest: 1 },
    Period { first: 3, last: 5, weakest: 0 },
  ]
}

test "a risk that equals the limit is acceptable, and over a trillionth more isn't" {
  expect is_acceptable(sample_study(), leapfrog())
  stricter = Study { ..sample_study(), max_flood_probability: 0.001 * (1.0 - 1.001e-12) }
  expect not is_acceptable(stricter, leapfrog())
}

fn accepts(probability: F64, limit: F64) -> Bool {
  failure_curve = curve_of([(500, probability), (550, probability)])
  north = Section { ..sample_section("North"), failure_curve }
  study = Study { ..sample_study(), max_flood_probability: limit, sections: [north] }
  is_acceptable(study, [List.filled(6, 0)])
}

// A float is a whole number times a power of two, so whole numbers say just where the margin ends.
test "the margin ends at a trillionth of any limit, to the last bit" (seed: u32) {
  var rng = random.new(seed)
  for bits in 1..=52 {
    units = 1 + rng.below(3 << (bits - 1))
    most = units + units / 1_000_000_000_000
    for power in [-53, -53 - rng.below(1000), -1074] {
      limit = F64(units).ldexp(power)
      expect accepts(F64(most).ldexp(power), limit)
      expect not accepts(F64(most + 1).ldexp(power), limit)
    }
  }
}

test "one bad year in one section is enough, whether it's the first or the last" {
  study = Study { ..sample_study(), sea_rise_cm_per_year: 10.5, max_flood_probability: 0.0001 }
  high: List<Size> = [3, 3, 3, 3, 3, 3]
  expect is_acceptable(study, [high, high])
  expect not is_acceptable(study, [high, [0, 3, 3, 3, 3, 3]])
  expect not is_acceptable(study, [[2, 2, 2, 2, 2, 2], high])
}

test "expected damage grows with the economy, and is discounted" {
  flat = sample_study()
  expect is_about(total_expected_damage(flat, yearly_risks(flat, leapfrog())), 3.3)
  study = Study { ..flat, economic_growth_percent: 50.0, discount_rate_percent: 100.0 }
  expect is_about(expected_damage(study, 2, 0.001), 0.5625)
}

// This is `tallest_is_safest`, which the proof that a reachable limit is kept takes as given.
test "on any curve and in any sea, each step leaves a section at least as safe" (seed: u32) {
  var rng = random.new(seed)
  for step_cm in [1, 10, 1_000_000] {
    for sea_rise_cm_per_year in [0.0, 1e-14, 0.1, -0.7, 1e9 * rng.float(), 1e16, -1e16, 1e308] {
      failure_curve = random_curve(edit rng)
      point = failure_curve[rng.below(failure_curve.size)]
      section = Section {
        ..sample_section("North"),
        height_cm: point.height_cm - 10 * step_cm,
        max_height_cm: point.height_cm + 10 * step_cm,
        failure_curve,
      }

      study = Study { ..sample_study(), sea_rise_cm_per_year, step_cm, sections: [section] }
      for year in 0..6 {
        by_steps = List.filled_by(21, steps => study.probability_after(section, steps, year))
        for steps in 1..=20 { expect by_steps[steps] <= by_steps[steps - 1] }
        expect study.probability_after(section, study.steps_to_cap(section), year) == by_steps[20]
      }
    }
  }
}

fn section_at(name: Str, height_cm: Int) -> Section {
  Section {
    ..sample_section(name),
    height_cm,
    max_height_cm: height_cm + 200,
    failure_curve: curve_of([(height_cm, 0.001), (height_cm + 50, 0.0001)]),
  }
}

test "equally safe sections at different heights don't take turns as the weakest" {
  sections: List<Section> = [section_at("North", 400), section_at("South", 700)]
  study = Study { ..sample_study(), sea_rise_cm_per_year: 0.8, sections }
  expect periods(yearly_risks(study, List.filled(2, List.filled(6, 0))))
    == [Period { first: 0, last: 5, weakest: 0 }]
}

test "the weakest section is the one that whole numbers give, however the curves are written" (
  seed: u32,
) {
  var rng = random.new(seed)
  tenfold = 10 + rng.below(140)
  strengths = List.filled_by(4, _ => 150 + 50 * rng.below(2) + rng.below(2))
  sections = List.filled_by(4, at => section_of_strength(edit rng, "{at}", strengths[at], tenfold))
  study = Study { ..sample_study(), last_year: 2069, sea_rise_cm_per_year: rng.float(), sections }
  schedule = random_schedule(edit rng, study)
  for year, risk in yearly_risks(study, schedule) {
    expect risk.weakest == [0, 1, 2, 3].find_min_by(at => strengths[at] + 50 * schedule[at][year])
  }
}

// Each millimeter of sea makes a flood ten times likelier, so 2031's risk is exactly 1e-9.
test "a dike on a sheer curve keeps a limit that it's exactly at" {
  north = Section {
    ..section_at("North", 650),
    failure_curve: curve_of([(649, 0.1), (650, 1e-11)]),
  }

  study = Study {
    ..sample_study(),
    last_year: 2031,
    sea_rise_cm_per_year: 0.2,
    max_flood_probability: 1e-9,
    sections: [north],
  }

  expect is_acceptable(study, [[0, 0]])
}

test "rounding takes under a tenth of the margin, however high the dike or steep its curve" (
  seed: u32,
) {
  var rng = random.new(seed)
  for digits in 1..=9 {
    height_cm = rng.below(2 * Int(10).pow(digits)) - Int(10).pow(digits)
    (tens_per_mm, sea_rise_mm) = (1 + rng.below(2), rng.below(9) - 2)
    north = Section {
      ..section_at("North", height_cm),
      failure_curve: curve_of([
        (height_cm - 3, 1.0),
        (height_cm - 2, F64.from_decimal(1, -10 * tens_per_mm)),
      ]),
    }

    study = Study {
      ..sample_study(),
      sea_rise_cm_per_year: F64(sea_rise_mm) / 10.0,
      sections: [north],
    }

    for year, risk in yearly_risks(study, [List.filled(6, 0)]) {
      exact = F64.from_decimal(1, (sea_rise_mm * year - 30) * tens_per_mm)
      expect risk.probability.is_near(exact, exact * 1e-13)
    }
  }
}
