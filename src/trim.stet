// Needless steps, which the search can't see if they cost nothing.
import ./risk { risk_in }
import ./schedule { Schedule, rises_in }
import ./study { Study }

// If the raise in `year` were a step smaller, the section would be a step lower from then on. It's
// needed if some year's risk would then be higher.
spec fn is_needed(study: Study, schedule: Schedule, at: Size, year: Size) -> Bool {
  any later in year..study.year_count() {
    schedule[at][later] > 0
      and study.probability_after(study.sections[at], schedule[at][later] - 1, later)
        > risk_in(study, schedule, later).probability
  }
}

pub spec fn has_no_needless_step(study: Study, schedule: Schedule) -> Bool {
  every at, section in study.sections {
    every year in 0..study.year_count() {
      if rises_in(schedule[at], year) and not study.is_decided(section, year) {
        is_needed(study, schedule, at, year)
      }
    }
  }
}
