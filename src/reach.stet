// What a section's past and decided raises leave to the program: when it may add a raise, and how
// high the section can be in each year.
import ./conflict { has_no_conflict, is_consistent }
import ./schedule { Schedule, Track, is_buildable, is_buildable_track }
import ./study { DecidedRaise, Section, Study }

// Returns the steps that a section's decided raises have given it by a year.
pub fn decided_steps(study: Study, section: Section, year: Int) -> Size {
  section.decided_raises.sum(raise => {
    if raise.year <= study.first_year + year { raise.raise_cm / study.step_cm } else { 0 }
  })
}

// Returns how many steps may be added to a section, which leaves room for every decided raise.
pub fn spare_steps(study: Study, section: Section) -> Size {
  study.steps_to_cap(section) - decided_steps(study, section, study.year_count() - 1)
}

// Says whether the program may add a raise in a year, leaving aside the others that it adds.
pub fn is_open(study: Study, section: Section, year: Size) -> Bool {
  calendar_year = study.first_year + year
  calendar_year >= study.first_open_year
    and not (section.last_raised_year is some(last) and study.are_too_close(last, calendar_year))
    and not section.decided_raises.any(raise => study.are_too_close(raise.year, calendar_year))
}

// Returns the first year that's open, or else the end of the study.
pub fn first_chance(study: Study, section: Section) -> Size {
  for year in 0..study.year_count() {
    if is_open(study, section, year) { return year }
  }

  study.year_count()
}

// Returns the track with a section's decided raises, and `added` more steps as soon as possible.
pub fn earliest_track(study: Study, section: Section, added: Size) -> Track {
  claim if is_consistent(study, section) and added <= spare_steps(study, section) {
    is_buildable_track(study, section, result)
  }

  first = first_chance(study, section)
  List.filled_by(study.year_count(), year => {
    decided_steps(study, section, year) + if year >= first { added } else { 0 }
  })
}

pub fn tallest_track(study: Study, section: Section) -> Track {
  earliest_track(study, section, spare_steps(study, section))
}

// Returns the schedule in which every section is as high as it can be, in every year.
pub fn tallest_schedule(study: Study) -> Schedule {
  claim if has_no_conflict(study) { is_buildable(study, result) }

  study.sections.map(section => tallest_track(study, section))
}
