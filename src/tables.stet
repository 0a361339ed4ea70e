// The numbers that the search needs again and again, worked out once. What the search chooses are a
// section's added steps, which come on top of its decided ones.
import ./conflict { has_no_conflict }
import ./reach { earliest_track, is_open, spare_steps, tallest_track }
import ./risk { allowed_probabilities, is_over, is_safe_enough, is_within }
import ./schedule { Schedule, Track, is_buildable, is_raised_in, steps_before }
import ./study { Section, Study }

pub data SectionTable {
  decided: Track,
  is_open: List<Bool>,           // by year
  turns: List<Size>,             // the years in which it opens or closes
  worth_trying: Size,            // the most added steps that are worth trying
  probability: List<List<F64>>,  // by added steps, and then by year
  added_factor: List<F64>,       // the cost factor of the added steps alone, by their number
  decided_factor: List<F64>,     // that of the decided steps alone, by year
}

pub data Tables {
  study: Study,
  discount: List<F64>,    // by year
  flood_cost: List<F64>,  // by year, discounted
  allowed: List<F64>,     // by year
  sections: List<SectionTable>,
  has_closed_years: Bool,
}

pub fn Tables.new(study: Study) -> Tables {
  years = study.year_count()
  allowed = allowed_probabilities(study)
  sections = study.sections.map(section => section_table(study, section, allowed))
  has_closed_years = sections.any(section => section.is_open.has(false))
  Tables {
    study,
    discount: List.filled_by(years, year => study.discount(year)),
    flood_cost: List.filled_by(years, year => study.damage_in(year) * study.discount(year)),
    allowed,
    sections,
    has_closed_years,
  }
}

// Returns the schedule that the search starts from. It raises every section at its first chance, by
// all the steps that are worth trying, which may be far fewer than `tallest_schedule` has.
pub fn starting_schedule(study: Study) -> Schedule {
  proved require has_no_conflict(study)
  claim is_buildable(study, result)
  claim is_safe_enough(study, result)

  allowed = allowed_probabilities(study)
  study.sections.map(
    section => earliest_track(study, section, steps_worth_trying(study, section, allowed))
  )
}

fn steps_worth_trying(study: Study, section: Section, allowed: [F64]) -> Size {
  require allowed.size == study.year_count()
  claim result <= spare_steps(study, section)
  claim result == spare_steps(study, section) or every year in 0..study.year_count() {
    steps = earliest_track(study, section, result)[year]
    is_within(study.probability_after(section, steps, year), allowed[year])
  }

  tallest = tallest_track(study, section)
  for added in 0..spare_steps(study, section) {
    track = earliest_track(study, section, added)
    if is_high_enough(study, section, track, tallest, allowed) { return added }
  }

  spare_steps(study, section)
}

fn section_table(study: Study, section: Section, allowed: [F64]) -> SectionTable {
  years = study.year_count()
  decided = earliest_track(study, section, 0)
  open = List.filled_by(years, year => is_open(study, section, year))
  later_years: List<Size> = List.filled_by(years - 1, year => year + 1)
  worth_trying = steps_worth_trying(study, section, allowed)
  SectionTable {
    turns: later_years.filter(year => open[year] != open[year - 1]),
    worth_trying,
    probability: List.filled_by(worth_trying + 1, added => {
      List.filled_by(years, year => study.probability_after(section, decided[year] + added, year))
    }),
    added_factor: List.filled_by(worth_trying + 1, added => {
      section.cost_factor(study.height_after(section, added))
    }),
    decided_factor: decided.map(steps => section.cost_factor(study.height_after(section, steps))),
    decided,
    is_open: open,
  }
}

// Says whether going any higher is pointless, so that a generous cap doesn't slow the search. It is
// if this track is always allowed, and if in every year one more step would cost more than all the
// damage that the tallest track could still prevent.
fn is_high_enough(
  study: Study,
  section: Section,
  track: [Size],
  tallest: [Size],
  allowed: [F64],
) -> Bool {
  step_cost = section.cost_per_cm * F64(study.step_cm)
  var preventable = 0.0
  for year in reverse 0..allowed.size {
    probability = study.probability_after(section, track[year], year)
    lowest = study.probability_after(section, tallest[year], year)
    preventable += (probability - lowest) * study.damage_in(year) * study.discount(year)
    if is_over(probability, allowed[year]) { return false }
    if preventable > step_cost * study.discount(year) { return false }
  }

  true
}

pub fn SectionTable.added(self, track: [Size], year: Size) -> Size { track[year] - @decided[year] }

// Returns the cost of a raise of `steps` that leaves a section with `added` steps, without the
// setup cost and before discounting.
pub fn Tables.raise_cost(self, at: Size, steps: Size, added: Size, year: Size) -> F64 {
  factor = @sections[at].added_factor[added] * @sections[at].decided_factor[year]
  @study.sections[at].base_cost(steps * @study.step_cm) * factor
}

// Returns a year's discounted expected damage, or infinity if its probability isn't allowed.
pub fn Tables.damage(self, year: Size, probability: F64) -> F64 {
  if is_over(probability, @allowed[year]) {
    F64.infinity()
  } else {
    probability * @flood_cost[year]
  }
}

// Returns what the search minimizes: construction plus expected damage, discounted.
pub fn Tables.cost(self, schedule: Schedule) -> F64 {
  var total = 0.0
  for year, discount in @discount {
    var raising = 0.0, setup = 0.0, probability = 0.0
    for at, track in schedule {
      added = @sections[at].added(track, year)
      probability = max(probability, @sections[at].probability[added][year])
      if is_raised_in(track, year) {
        raising += @raise_cost(at, track[year] - steps_before(track, year), added, year)
        setup = @study.setup_cost
      }
    }

    total += (raising + setup) * discount + @damage(year, probability)
  }

  total
}
