// What a section's past and decided raises leave to the program: when it may add a raise, and how
// high the section can be in each year.
part proofs/reach

import ./conflict { has_no_conflict, is_consistent }
import ./schedule { Schedule, Track, is_buildable, is_buildable_track, is_built, rises_in }
import ./study { DecidedRaise, Section, Study }

spec fn steps_by(study: Study, decided: [DecidedRaise], year: Int) -> Int {
  decided.sum(raise => {
    if raise.year <= study.first_year + year { raise.raise_cm / study.step_cm } else { 0 }
  })
}

spec fn room(study: Study, section: Section) -> Int {
  study.steps_to_cap(section) - steps_by(study, section.decided_raises, study.year_count() - 1)
}

// Returns the steps that a section's decided raises have given it by a year.
fn decided_steps(study: Study, section: Section, year: Size) -> Size {
  claim result == steps_by(study, section.decided_raises, year)

  section.decided_raises.sum(raise => {
    if raise.year <= study.first_year + year { raise.raise_cm / study.step_cm } else { 0 }
  })
}

// Returns how many steps may be added to a section, which leaves room for every decided raise.
pub fn spare_steps(study: Study, section: Section) -> Size {
  claim result == room(study, section)

  study.steps_to_cap(section) - decided_steps(study, section, study.year_count() - 1)
}

// Says whether the program may add a raise in a year, leaving aside the others that it adds.
pub fn is_open(study: Study, section: Section, year: Size) -> Bool {
  calendar_year = study.first_year + year
  calendar_year >= study.first_open_year
    and not (section.last_raised_year is some(last) and study.are_too_close(last, calendar_year))
    and not section.decided_raises.any(raise => study.are_too_close(raise.year, calendar_year))
}

// Returns the first year that's open, or else the end of the study.
fn first_chance(study: Study, section: Section) -> Size {
  claim result == study.year_count() or is_open(study, section, result)
  claim every year in 0..result { not is_open(study, section, year) }

  for year in 0..study.year_count() {
    if is_open(study, section, year) { return year }
  }

  study.year_count()
}

// Returns the track with a section's decided raises, and `added` more steps as soon as possible.
pub fn earliest_track(study: Study, section: Section, added: Size) -> Track {
  claim result.size == study.year_count()
  claim if is_consistent(study, section) and added <= room(study, section) {
    is_buildable_track(study, section, result)
  }

  first = first_chance(study, section)
  track: Track = List.filled_by(study.year_count(), year => {
    decided_steps(study, section, year) + if year >= first { added } else { 0 }
  })

  prove if is_consistent(study, section) and added <= room(study, section) {
    is_buildable_track(study, section, track)
  } by {
    one_added_raise_fits(study, section, track, first, added)
  }

  track
}

pub fn tallest_track(study: Study, section: Section) -> Track {
  claim every other: Track {
    if is_consistent(study, section) and is_buildable_track(study, section, other) {
      every year in 0..study.year_count() { other[year] <= result[year] }
    }
  } by {
    added_steps_are_limited(study, section, other, first_chance(study, section))
  }

  earliest_track(study, section, spare_steps(study, section))
}

// Returns the schedule in which every section is as high as it can be, in every year.
pub fn tallest_schedule(study: Study) -> Schedule {
  claim if has_no_conflict(study) { is_buildable(study, result) }
  claim every other: Schedule {
    if has_no_conflict(study) and is_buildable(study, other) {
      every at in 0..study.sections.size {
        every year in 0..study.year_count() { other[at][year] <= result[at][year] }
      }
    }
  }

  study.sections.map(section => tallest_track(study, section))
}
