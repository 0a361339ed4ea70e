// The numbers that the search needs again and again, worked out once.
import ./risk { allowed_probabilities, is_over, is_safe_enough, is_within, probability_at_cap }
import ./schedule { Schedule, is_buildable, is_raised_in, steps_before }
import ./study { Section, Study }

pub data SectionTable {
  top: Size,                     // the most steps that are worth trying
  probability: List<List<F64>>,  // by steps, and then by year
  cost_factor: List<F64>,        // by steps
}

pub data Tables {
  study: Study,
  discount: List<F64>,    // by year
  flood_cost: List<F64>,  // by year, discounted
  allowed: List<F64>,     // by year
  sections: List<SectionTable>,
}

pub fn Tables.new(study: Study) -> Tables {
  years = study.year_count()
  allowed = allowed_probabilities(study)
  Tables {
    study,
    discount: List.filled_by(years, year => study.discount(year)),
    flood_cost: List.filled_by(years, year => study.damage_in(year) * study.discount(year)),
    allowed,
    sections: study.sections.map(section => section_table(study, section, allowed)),
  }
}

// Returns the schedule that raises every section at once, as high as could be worthwhile.
pub fn highest_schedule(study: Study) -> Schedule {
  claim is_buildable(study, result)
  claim is_safe_enough(study, result)

  allowed = allowed_probabilities(study)
  study.sections.map(section => List.filled(study.year_count(), top_steps(study, section, allowed)))
}

fn top_steps(study: Study, section: Section, allowed: [F64]) -> Size {
  claim result <= study.steps_to_cap(section)
  claim result == study.steps_to_cap(section) or every year in 0..allowed.size {
    is_within(study.probability_after(section, result, year), allowed[year])
  }

  for steps in 0..study.steps_to_cap(section) {
    if is_high_enough(study, section, steps, allowed) { return steps }
  }

  study.steps_to_cap(section)
}

fn section_table(study: Study, section: Section, allowed: [F64]) -> SectionTable {
  top = top_steps(study, section, allowed)
  SectionTable {
    top,
    probability: List.filled_by(top + 1, steps => {
      List.filled_by(allowed.size, year => study.probability_after(section, steps, year))
    }),
    cost_factor: List.filled_by(top + 1, steps => {
      section.cost_factor(study.height_after(section, steps))
    }),
  }
}

// Says whether going any higher is pointless, so that a generous cap doesn't slow the search. It is
// if this height is always allowed, and if in every year one more step would cost more than all the
// damage that going to the cap could still prevent.
fn is_high_enough(study: Study, section: Section, steps: Size, allowed: [F64]) -> Bool {
  step_cost = section.cost_per_cm * F64(study.step_cm)
  var preventable = 0.0
  for year in reverse 0..allowed.size {
    probability = study.probability_after(section, steps, year)
    lowest = probability_at_cap(study, section, year)
    preventable += (probability - lowest) * study.damage_in(year) * study.discount(year)
    if is_over(probability, allowed[year]) { return false }
    if preventable > step_cost * study.discount(year) { return false }
  }

  true
}

// Returns the cost of one raise, without the setup cost and before discounting.
pub fn Tables.raise_cost(self, at: Size, from: Size, to: Size) -> F64 {
  if to <= from { return 0.0 }
  @study.sections[at].base_cost((to - from) * @study.step_cm) * @sections[at].cost_factor[to]
}

// Returns a year's discounted expected damage, or infinity if its probability isn't allowed.
pub fn Tables.damage(self, year: Size, probability: F64) -> F64 {
  if is_over(probability, @allowed[year]) {
    F64.infinity()
  } else {
    probability * @flood_cost[year]
  }
}

// Returns what the search minimizes: construction plus expected damage, discounted.
pub fn Tables.cost(self, schedule: Schedule) -> F64 {
  var total = 0.0
  for year, discount in @discount {
    var works = 0.0, setup = 0.0, probability = 0.0
    for at, track in schedule {
      probability = max(probability, @sections[at].probability[track[year]][year])
      if is_raised_in(track, year) {
        works += @raise_cost(at, steps_before(track, year), track[year])
        setup = @study.setup_cost
      }
    }

    total += (works + setup) * discount + @damage(year, probability)
  }

  total
}
