// Studies for the tests of every module.
import random
import ./curve { Curve, Point }
import ./study { DecidedRaise, Section, Study }

pub fn curve_of(points: [(Int, F64)]) -> Curve {
  points.map(((height_cm, probability)) => Point { height_cm, probability })
}

// Each raise is a calendar year and its centimeters.
pub fn raises_of(raises: [(Int, Int)]) -> List<DecidedRaise> {
  raises.map(((year, raise_cm)) => DecidedRaise { year, raise_cm })
}

// A section at 500 cm that fails once in 1,000 years, and ten times less often for each 50 cm more.
pub fn sample_section(name: Str) -> Section {
  Section {
    name,
    height_cm: 500,
    max_height_cm: 700,
    failure_curve: curve_of([(500, 0.001), (550, 0.0001)]),
    cost_per_cm: 1.0,
    fixed_cost: 5.0,
  }
}

// The same, with decided raises.
pub fn decided_section(name: Str, raises: [(Int, Int)]) -> Section {
  Section { ..sample_section(name), decided_raises: raises_of(raises) }
}

// Two sample sections for six years, in a world where nothing changes.
pub fn sample_study() -> Study {
  Study {
    first_year: 2030,
    last_year: 2035,
    sea_rise_cm_per_year: 0.0,
    economic_growth_percent: 0.0,
    discount_rate_percent: 0.0,
    flood_damage: 1000.0,
    max_flood_probability: 0.001,
    step_cm: 50,
    min_years_between_raises: 3,
    setup_cost: 20.0,
    sections: [sample_section("North"), sample_section("South")],
  }
}

pub fn is_about(actual: F64, expected: F64) -> Bool {
  if not expected.is_finite() { return actual == expected }
  (actual - expected).abs() <= expected.abs() * 1e-9
}

fn draw(edit rng: random.Rng, low: F64, high: F64) -> F64 { low + rng.float() * (high - low) }

// Makes a curve of two to five points. A stretch may be very short or very long, and flat, flat but
// for the last few bits, as steep as a float allows, or ordinary.
pub fn random_curve(edit rng: random.Rng) -> Curve {
  var points = List<Point>(), height_cm = rng.below(800) - 300
  var probability = F64(0.1).pow(6.0 * rng.float())
  for _ in 0..2 + rng.below(4) {
    points.push(Point { height_cm, probability })
    height_cm += 1 + rng.below([3, 100, 1000, 100_000_000][rng.below(4)])
    lower = match rng.below(5) {
      0 => probability
      1 => probability - probability * 1e-15 * rng.float()
      2 => probability * F64(0.1).pow(330.0 * rng.float())
      else => min((probability * rng.float()).round_to(8), probability)  // as someone would type it
    }

    probability = max(lower, F64(0.0).nextafter(1.0))
  }

  points
}

// A section's strength is how far it stands above the height at which it would be sure to fail.
// Each `tenfold` centimeters of that cut its risk by ten, whichever two points its curve is given
// by.
pub fn section_of_strength(
  edit rng: random.Rng,
  name: Str,
  strength: Int,
  tenfold: Int,
) -> Section {
  foot = rng.below(3000) - 1000
  first = rng.below(5)
  Section {
    ..sample_section(name),
    height_cm: foot + strength,
    max_height_cm: foot + strength + 200,
    failure_curve: curve_of([first, first + 1 + rng.below(3)].map(tens => {
      (foot + tens * tenfold, F64.from_decimal(1, -tens))
    })),
  }
}

// Makes a study in which raising is often worthwhile, and the limit is sometimes out of reach.
pub fn random_study(seed: u32, section_count: Size, years: Size, most_steps: Size) -> Study {
  var rng = random.new(seed), sections = List<Section>()
  for at in 0..section_count {
    height_cm = 400 + rng.below(200)
    probability = draw(edit rng, 0.001, 0.01)
    sections.push(Section {
      name: "Section {at}",
      height_cm,
      max_height_cm: height_cm + 20 * most_steps + 19 - rng.below(40),
      failure_curve: curve_of([
        (height_cm, probability),
        (height_cm + 30, probability * draw(edit rng, 0.1, 0.5)),
        (height_cm + 80, probability * draw(edit rng, 0.005, 0.1)),
      ]),
      cost_per_cm: draw(edit rng, 0.1, 1.0),
      fixed_cost: draw(edit rng, 0.0, 10.0),
      cost_growth_percent_per_cm: draw(edit rng, 0.0, 0.5),
    })
  }

  Study {
    first_year: 2030,
    last_year: 2029 + years,
    sea_rise_cm_per_year: draw(edit rng, -1.0, 10.0),
    economic_growth_percent: draw(edit rng, -5.0, 30.0),
    discount_rate_percent: draw(edit rng, -5.0, 40.0),
    flood_damage: draw(edit rng, 0.0, 8000.0),
    max_flood_probability: draw(edit rng, 0.001, 0.03),
    step_cm: 20,
    min_years_between_raises: rng.below(4),
    setup_cost: draw(edit rng, 0.0, 30.0),
    sections,
  }
}

// Makes a study with lifelike rates, and raises so cheap to start that a long gap often binds.
pub fn random_gap_study(
  seed: u32,
  section_count: Size,
  years: Size,
  most_steps: Size,
  gap: Size,
) -> Study {
  var rng = random.new(~seed)
  ring = random_study(seed, section_count, years, most_steps)
  Study {
    ..ring,
    sea_rise_cm_per_year: draw(edit rng, 0.5, 2.0),
    economic_growth_percent: draw(edit rng, 0.0, 4.0),
    discount_rate_percent: draw(edit rng, 2.0, 8.0),
    flood_damage: draw(edit rng, 0.0, 1000.0),
    min_years_between_raises: gap,
    setup_cost: ring.setup_cost / 10.0,
    sections: ring.sections.map(section => Section {
      ..section,
      fixed_cost: section.fixed_cost / 10.0,
    }),
  }
}

fn random_slope(edit rng: random.Rng, low: F64, high: F64) -> Curve {
  probability = draw(edit rng, low, high)
  curve_of([(500, probability), (530 + rng.below(25), probability / 10.0)])
}

// Draws README.md's first hard kind of ring. Its sections each have one decided raise, in a year of
// their own, and its setup is so dear that it often pays to build only in those years.
pub fn decided_in_different_years(seed: u32, section_count: Size, step_cm: Int) -> Study {
  var rng = random.new(seed), sections = List<Section>()
  gap = 3 + rng.below(5)
  var year = 2031 + rng.below(10)
  for at in 0..section_count {
    sections.push(Section {
      ..decided_section("Section {at}", [(year, (20 + rng.below(50)) / step_cm * step_cm)]),
      max_height_cm: 650,
      failure_curve: random_slope(edit rng, 0.0005, 0.003),
      cost_per_cm: draw(edit rng, 0.1, 0.5),
      fixed_cost: draw(edit rng, 5.0, 30.0),
    })

    year += 1 + rng.below(18)
  }

  rng.shuffle(edit sections)
  Study {
    first_year: 2030,
    last_year: 2100,
    sea_rise_cm_per_year: draw(edit rng, 0.2, 1.0),
    economic_growth_percent: draw(edit rng, 0.0, 2.5),
    discount_rate_percent: draw(edit rng, 3.0, 8.0),
    flood_damage: draw(edit rng, 5000.0, 30_000.0),
    max_flood_probability: 0.01,
    step_cm,
    min_years_between_raises: gap,
    setup_cost: [25.0, 100.0, 250.0][rng.below(3)],
    sections,
  }
}

// Draws README.md's second hard kind of ring. It has a weak section that's cheap to raise, a strong
// one that's dear, a long gap, and little or no setup to share.
pub fn cheap_beside_dear(seed: u32) -> Study {
  var rng = random.new(seed)
  cheap = Section {
    ..sample_section("Cheap"),
    failure_curve: random_slope(edit rng, 0.002, 0.008),
    cost_per_cm: draw(edit rng, 0.05, 0.3),
    fixed_cost: draw(edit rng, 0.0, 10.0),
    cost_growth_percent_per_cm: draw(edit rng, 0.0, 1.5),
  }

  dear = Section {
    ..sample_section("Dear"),
    max_height_cm: 530 + 10 * rng.below(5),
    failure_curve: random_slope(edit rng, 0.00005, 0.0003),
    cost_per_cm: draw(edit rng, 0.5, 1.5),
    fixed_cost: draw(edit rng, 40.0, 150.0),
  }

  Study {
    first_year: 2030,
    last_year: 2070 + rng.below(25),
    sea_rise_cm_per_year: draw(edit rng, 1.0, 2.0),
    economic_growth_percent: draw(edit rng, 2.0, 4.0),
    discount_rate_percent: draw(edit rng, 4.0, 8.0),
    flood_damage: draw(edit rng, 10_000.0, 30_000.0),
    max_flood_probability: 0.01,
    step_cm: 10,
    min_years_between_raises: 20 + rng.below(21),
    setup_cost: [0.0, 0.0, 5.0][rng.below(3)],
    sections: if rng.below(2) == 0 { [cheap, dear] } else { [dear, cheap] },
  }
}

// Gives half of the sections a recent raise, and about as many a decided one or two in the
// first `years`. Half of the studies open late, and a few never do.
pub fn with_decisions(take study: Study, seed: u32, years: Size = 10_000) -> Study {
  var rng = random.new(seed ^ 0x5555_5555)
  span = min(years, study.last_year - study.first_year + 1)
  gap = max(study.min_years_between_raises, 1)
  if rng.below(2) == 0 {
    study.first_open_year = study.first_year + 1 + rng.below(span / 3 + 1)
  }

  if rng.below(30) == 0 { study.first_open_year = study.last_year + 1 }
  for edit section in study.sections {
    if rng.below(2) == 0 {
      section.last_raised_year = study.first_year - 1 - rng.below(gap)
    }

    var room = (section.max_height_cm - section.height_cm) / study.step_cm
    for _ in 0..rng.below(3) {
      (year, steps) = (study.first_year + rng.below(span), 1 + rng.below(2))
      if steps > room or year - (section.last_raised_year else 0) < gap { continue }
      if section.decided_raises.any(other => (other.year - year).abs() < gap) { continue }
      section.decided_raises.push(DecidedRaise { year, raise_cm: steps * study.step_cm })
      room -= steps
    }
  }

  study
}

// Makes steps tie: most sections' centimeters are free, and some raises, setups or floods are too.
// Some curves level off.
pub fn with_ties(take study: Study, seed: u32) -> Study {
  var rng = random.new(seed ^ 0x3333_3333)
  if rng.below(2) == 0 { study.setup_cost = 0.0 }
  if rng.below(5) == 0 { study.flood_damage = 0.0 }
  for edit section in study.sections {
    if rng.below(4) > 0 { section.cost_per_cm = 0.0 }
    if rng.below(4) > 0 { section.cost_growth_percent_per_cm = 0.0 }
    if rng.below(2) == 0 { section.fixed_cost = 0.0 }
    if rng.below(4) == 0 {
      last = section.failure_curve[section.failure_curve.size - 1]
      section.failure_curve += [Point { ..last, height_cm: last.height_cm + 10 }]
    }
  }

  study
}

// Makes a schedule that can be built, with no regard for cost or safety.
pub fn random_schedule(edit rng: random.Rng, study: Study) -> List<List<Size>> {
  study.sections.map(section => {
    most_steps = (section.max_height_cm - section.height_cm) / study.step_cm
    var track = List<Size>(), steps = 0, first_free_year = 0
    for year in 0..=study.last_year - study.first_year {
      if year >= first_free_year and steps < most_steps and rng.below(3) == 0 {
        steps = min(steps + 1 + rng.below(2), most_steps)
        first_free_year = year + study.min_years_between_raises
      }

      track.push(steps)
    }

    track
  })
}
