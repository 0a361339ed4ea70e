// The flood risk that a schedule leaves in each year, and whether that's acceptable.
import ./curve { Probability }
import ./reach { tallest_schedule }
import ./schedule { Schedule, is_buildable }
import ./study { Section, Study }

// Equal risks come out a little different if their heights or curves are written differently. So a
// section ties for weakest if it has this share of the highest risk.
const tie_share = 0.999_999_999

pub data YearRisk { weakest: Size, probability: Probability }

// A run of years, from `first` through `last`, in which the same section is the weakest.
pub data Period { first: Size, last: Size, weakest: Size }

// A section's height in a year, less what the sea has risen by then.
spec fn height_over_sea(study: Study, schedule: Schedule, at: Int, year: Int) -> F64 {
  require 0 <= at < study.sections.size, at < schedule.size, 0 <= year < schedule[at].size

  F64(study.sections[at].height_cm + schedule[at][year] * study.step_cm)
    - study.sea_rise_cm_per_year * F64(year)
}

pub fn section_probability(study: Study, schedule: Schedule, at: Size, year: Size) -> Probability {
  // Every claim about the limit rests on this, so it's tied to the points that the analyst gave.
  claim every point in study.sections[at].failure_curve {
    if height_over_sea(study, schedule, at, year) <= F64(point.height_cm) {
      result >= point.probability
    }
  }

  claim every point in study.sections[at].failure_curve {
    if height_over_sea(study, schedule, at, year) >= F64(point.height_cm) {
      result <= point.probability
    }
  }

  study.probability_after(study.sections[at], schedule[at][year], year)
}

// The weakest section sets the ring's risk. In a tie, the first one in the study is named.
pub fn risk_in(study: Study, schedule: Schedule, year: Size) -> YearRisk {
  // The risk is the very highest, so a tie can't hide a broken limit.
  claim every at in 0..study.sections.size {
    section_probability(study, schedule, at, year) <= result.probability
  }

  claim any at in 0..study.sections.size {
    section_probability(study, schedule, at, year) == result.probability
  }

  // The share is written out, so that a change to `tie_share` can't loosen these.
  claim result.weakest < study.sections.size
  claim section_probability(study, schedule, result.weakest, year)
    >= result.probability * 0.999_999_999
  claim every at in 0..result.weakest {
    section_probability(study, schedule, at, year) < result.probability * 0.999_999_999
  }

  var highest = section_probability(study, schedule, 0, year)
  for at in 1..study.sections.size {
    probability = section_probability(study, schedule, at, year)
    if probability > highest { highest = probability }
  }

  var weakest: Size = 0
  while section_probability(study, schedule, weakest, year) < highest * tie_share { weakest += 1 }
  YearRisk { weakest, probability: highest }
}

pub fn yearly_risks(study: Study, schedule: Schedule) -> List<YearRisk> {
  claim result.size == study.year_count()
  claim every year, risk in result { identical(risk, risk_in(study, schedule, year)) }

  List.filled_by(study.year_count(), year => risk_in(study, schedule, year))
}

// A probability may pass a limit by a trillionth of it. The claims have this margin to themselves,
// so that a change to the code's can't loosen them.
pub spec fn is_within(probability: F64, limit: F64) -> Bool {
  (probability - limit) * 1e12 <= limit
}

pub proof fn lower_stays_within(limit: Probability) {
  claim every higher: Probability {
    every lower: Probability {
      if lower <= higher and is_within(higher, limit) { is_within(lower, limit) }
    }
  }
}

// Rounding can take a probability a little past a limit that it equals, so it's only over by more
// than a trillionth. Near the limit this form is exact, which `limit * (1.0 + 1e-12)` isn't.
pub fn is_over(probability: F64, limit: F64) -> Bool { not ((probability - limit) * 1e12 <= limit) }

pub fn YearRisk.breaks_limit(self, study: Study) -> Bool {
  claim result == not is_within(@probability, study.max_flood_probability)

  is_over(@probability, study.max_flood_probability)
}

pub spec fn keeps_limit(study: Study, schedule: Schedule) -> Bool {
  every year in 0..study.year_count() {
    every at in 0..study.sections.size {
      is_within(section_probability(study, schedule, at, year), study.max_flood_probability)
    }
  }
}

pub fn is_acceptable(study: Study, schedule: Schedule) -> Bool {
  claim result == keeps_limit(study, schedule)

  proof lower_stays_within(study.max_flood_probability)
  for year in 0..study.year_count() {
    if risk_in(study, schedule, year).breaks_limit(study) { return false }
  }

  true
}

// This is the limit, except in a year when even the tallest schedule breaks it. The ring then has
// to be as safe as that schedule makes it.
pub fn allowed_probability(study: Study, tallest: Schedule, year: Size) -> Probability {
  claim every at in 0..study.sections.size {
    is_within(section_probability(study, tallest, at, year), result)
  }

  claim result == study.max_flood_probability or every at in 0..study.sections.size {
    section_probability(study, tallest, at, year) <= result
  }

  claim result == study.max_flood_probability
    or any at in 0..study.sections.size { section_probability(study, tallest, at, year) == result }
  claim result >= study.max_flood_probability

  // A height that keeps the limit doesn't move it, or another section could use the margin twice.
  claim result == study.max_flood_probability or not is_within(result, study.max_flood_probability)
  claim if year < study.year_count() and keeps_limit(study, tallest) {
    identical(result, study.max_flood_probability)
  }

  limit = study.max_flood_probability
  var reachable: Probability = limit
  for at in 0..study.sections.size {
    lowest = section_probability(study, tallest, at, year)
    if lowest > reachable { reachable = lowest }
  }

  prove every at in 0..study.sections.size {
    section_probability(study, tallest, at, year) <= reachable
  }

  proof lower_stays_within(limit)
  if is_over(reachable, limit) { reachable } else { limit }
}

// No section is safer below the most that it can be than at it. Between two points of a curve that
// rests on how `pow` rounds, which the prover can't follow, so it's tested.
pub spec fn tallest_is_safest(study: Study) -> Bool {
  tallest = tallest_schedule(study)
  every year in 0..study.year_count() {
    every at, section in study.sections {
      every steps in 0..=tallest[at][year] {
        section_probability(study, tallest, at, year)
          <= study.probability_after(section, steps, year)
      }
    }
  }
}

pub spec fn can_keep_limit(study: Study) -> Bool {
  any schedule: Schedule {
    is_buildable(study, schedule) and keeps_limit(study, schedule)
  }
}

pub fn allowed_probabilities(study: Study) -> List<F64> {
  tallest = tallest_schedule(study)
  List.filled_by(study.year_count(), year => allowed_probability(study, tallest, year))
}

pub spec fn is_safe_enough(study: Study, schedule: Schedule) -> Bool {
  tallest = tallest_schedule(study)
  every year in 0..study.year_count() {
    every at in 0..study.sections.size {
      is_within(
        section_probability(study, schedule, at, year),
        allowed_probability(study, tallest, year),
      )
    }
  }
}

pub fn check_safety(study: Study, schedule: Schedule) -> Bool {
  claim result == is_safe_enough(study, schedule)

  tallest = tallest_schedule(study)
  for year in 0..study.year_count() {
    allowed = allowed_probability(study, tallest, year)
    proof lower_stays_within(allowed)
    if is_over(risk_in(study, schedule, year).probability, allowed) { return false }
  }

  true
}

// The periods cover the years before `end` in order, and each names its years' weakest section.
spec fn divides_years(found: [Period], risks: [YearRisk], end: Int) -> Bool {
  end == if found.is_empty() { 0 } else { found[found.size - 1].last + 1 }
    and every at, period in found {
      period.first == if at == 0 { 0 } else { found[at - 1].last + 1 }
        and period.first <= period.last < risks.size
        and every year in period.first..=period.last { risks[year].weakest == period.weakest }
    }
}

pub fn periods(risks: [YearRisk]) -> List<Period> {
  claim divides_years(result, risks, risks.size)

  // A period ends only when another section becomes the weakest.
  claim every at in 1..result.size { result[at - 1].weakest != result[at].weakest }

  var found = List<Period>(), first = 0
  for year, risk in risks {
    // The years before `first` are in finished periods, and the rest are in the open one.
    invariant divides_years(found, risks, first)

    if year + 1 < risks.size and risks[year + 1].weakest == risk.weakest { continue }
    found.push(Period { first, last: year, weakest: risk.weakest })
    first = year + 1
  }

  found
}

// Returns the damage to expect in a year with this flood probability, discounted.
pub fn expected_damage(study: Study, year: Size, probability: Probability) -> F64 {
  probability * study.damage_in(year) * study.discount(year)
}

pub fn total_expected_damage(study: Study, risks: [YearRisk]) -> F64 {
  var total = 0.0
  for year, risk in risks { total += expected_damage(study, year, risk.probability) }
  total
}
