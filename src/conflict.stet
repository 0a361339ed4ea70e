// Finds past and decided raises that no schedule could respect.
import ./study { Section, Study }

pub spec fn is_consistent(study: Study, section: Section) -> Bool {
  decided = section.decided_raises
  gap = study.min_years_between_raises
  (if section.last_raised_year is some(last) {
    last < study.first_year and every raise in decided { raise.year - last >= gap }
  })
    and (every raise in decided {
      study.first_year <= raise.year <= study.last_year
        and raise.raise_cm > 0
        and raise.raise_cm % study.step_cm == 0
    })
    and (every second in 0..decided.size {
      every first in 0..second {
        (decided[second].year - decided[first].year).abs() >= max(gap, 1)
      }
    })
    and section.height_cm + decided.sum(raise => raise.raise_cm) <= section.max_height_cm
}

pub spec fn has_no_conflict(study: Study) -> Bool {
  every section in study.sections { is_consistent(study, section) }
}

// Says what's wrong with a section's past and decided raises, if anything is.
pub fn conflict_in(study: Study, section: Section) -> Text? {
  claim (result is none) == is_consistent(study, section)

  if section.last_raised_year is some(last) and last >= study.first_year {
    return "last_raised_year {last} isn't before first_year {study.first_year}"
  }

  decided = section.decided_raises
  for at, raise in decided {
    if raise.year < study.first_year or raise.year > study.last_year {
      return "the decided raise in {raise.year} is outside the study's years, "
        + "{study.first_year} to {study.last_year}"
    }

    if raise.raise_cm <= 0 or raise.raise_cm % study.step_cm != 0 {
      return "the decided raise of {raise.raise_cm} cm in {raise.year} "
        + "isn't a positive whole number of {study.step_cm} cm steps"
    }

    if section.last_raised_year is some(last) and study.are_too_close(last, raise.year) {
      return too_close(study, last, raise.year)
    }

    for other in decided[..at] {
      if study.are_too_close(other.year, raise.year) {
        return too_close(study, other.year, raise.year)
      }
    }
  }

  final_cm = section.height_cm + decided.sum(raise => Int(raise.raise_cm))
  if final_cm <= section.max_height_cm { return none }
  "the decided raises take it to {final_cm} cm, past its cap of {section.max_height_cm} cm"
}

fn too_close(study: Study, calendar_year: Int, other: Int) -> Text {
  if calendar_year == other { return "two raises are in the same year, {calendar_year}" }
  "the raises in {min(calendar_year, other)} and {max(calendar_year, other)} are closer than "
    + "the minimum gap of {study.min_years_between_raises} years"
}
