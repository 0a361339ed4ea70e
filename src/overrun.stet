// The sections that the verdict names as over the limit, each with a year and the cause.
import ./reach { tallest_track }
import ./risk { is_over, is_within, section_probability }
import ./schedule { Schedule }
import ./study { Section, Study }

pub type Cause =
  | low_cap(last_step_cm: Int)  // The analyst has to change the cap or the step.
  | held_back(most_cm: Int)     // The cap would do, but the section can't get high enough in time.
  | left_low                    // It could be higher, but that wouldn't make the ring any safer.

pub data Overrun { section: Size, year: Size, cause: Cause }

spec fn is_first_year_over(study: Study, schedule: Schedule, at: Size, year: Size) -> Bool {
  limit = study.max_flood_probability
  not is_within(section_probability(study, schedule, at, year), limit)
    and every earlier in 0..year {
      is_within(section_probability(study, schedule, at, earlier), limit)
    }
}

// Lists them by cause, and then in the study's order.
pub fn overruns(study: Study, schedule: Schedule) -> List<Overrun> {
  // No section goes over the limit without being named, or sooner than the analyst is told.
  claim every at in 0..study.sections.size {
    every year in 0..study.year_count() {
      if is_first_year_over(study, schedule, at, year) {
        any overrun in result { overrun.section == at and overrun.year == year }
      }
    }
  }

  places: List<Size> = List.filled_by(study.sections.size, at => at)
  var found =
    places.filter_map(at => low_cap(study, at)) + places.filter_map(at => held_back(study, at))
  for at in 0..study.sections.size {
    year = first_year_over(study, schedule, at) else continue
    if not found.any(overrun => overrun.section == at and overrun.year == year) {
      found.push(Overrun { section: at, year, cause: :left_low })
    }
  }

  found
}

fn low_cap(study: Study, at: Size) -> Overrun? {
  section = study.sections[at]
  cap = study.steps_to_cap(section)
  first = try first_year_where(study, year => is_too_low(study, section, cap, year))
  Overrun { section: at, year: first, cause: :low_cap(study.height_after(section, cap)) }
}

fn held_back(study: Study, at: Size) -> Overrun? {
  section = study.sections[at]
  (tallest, cap) = (tallest_track(study, section), study.steps_to_cap(section))
  first = try first_year_where(study, year => {
    is_too_low(study, section, tallest[year], year) and not is_too_low(study, section, cap, year)
  })

  most_cm = study.height_after(section, tallest[first])
  Overrun { section: at, year: first, cause: :held_back(most_cm) }
}

fn first_year_over(study: Study, schedule: Schedule, at: Size) -> Size? {
  claim every year in 0..study.year_count() {
    is_first_year_over(study, schedule, at, year) == (result == year)
  }

  first_year_where(study, year => is_too_low(study, study.sections[at], schedule[at][year], year))
}

// Says whether a section that's `steps` above its present height is over the limit in a year.
fn is_too_low(study: Study, section: Section, steps: Size, year: Size) -> Bool {
  is_over(study.probability_after(section, steps, year), study.max_flood_probability)
}

fn first_year_where(study: Study, holds: fn(Size) -> Bool) -> Size? {
  for year in 0..study.year_count() {
    if holds(year) { return year }
  }

  none
}
