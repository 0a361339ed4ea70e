// The sections that the verdict names as over the limit, each with a year and the cause.
import ./reach { tallest_track }
import ./risk { is_over, is_within, probability_at_cap, section_probability }
import ./schedule { Schedule }
import ./study { Study }

pub type Cause =
  | low_cap(last_step_cm: Int)  // The analyst has to change the cap or the step.
  | held_back(most_cm: Int)     // The cap would do, but the section can't get high enough in time.
  | left_low                    // It could be higher, but that wouldn't make the ring any safer.

pub data Overrun { section: Size, year: Size, cause: Cause }

spec fn is_first_year_over(study: Study, schedule: Schedule, at: Size, year: Size) -> Bool {
  limit = study.max_flood_probability
  not is_within(section_probability(study, schedule, at, year), limit)
    and every earlier in 0..year {
      is_within(section_probability(study, schedule, at, earlier), limit)
    }
}

// Lists them by cause, and then in the study's order.
pub fn overruns(study: Study, schedule: Schedule) -> List<Overrun> {
  // No section goes over the limit without being named, or sooner than the analyst is told.
  claim every at in 0..study.sections.size {
    every year in 0..study.year_count() {
      if is_first_year_over(study, schedule, at, year) {
        any overrun in result { overrun.section == at and overrun.year == year }
      }
    }
  }

  places: List<Size> = List.filled_by(study.sections.size, at => at)
  var found =
    places.filter_map(at => low_cap(study, at)) + places.filter_map(at => held_back(study, at))
  for at in 0..study.sections.size {
    year = first_year_over(study, schedule, at) else continue
    if not found.any(overrun => overrun.section == at and overrun.year == year) {
      found.push(Overrun { section: at, year, cause: :left_low })
    }
  }

  found
}

fn low_cap(study: Study, at: Size) -> Overrun? {
  section = study.sections[at]
  last_step_cm = study.height_after(section, study.steps_to_cap(section))
  for year in 0..study.year_count() {
    if is_over(probability_at_cap(study, section, year), study.max_flood_probability) {
      return Overrun { section: at, year, cause: :low_cap(last_step_cm) }
    }
  }

  none
}

fn held_back(study: Study, at: Size) -> Overrun? {
  (section, limit) = (study.sections[at], study.max_flood_probability)
  for year, steps in tallest_track(study, section) {
    if is_over(study.probability_after(section, steps, year), limit)
        and not is_over(probability_at_cap(study, section, year), limit) {
      return Overrun { section: at, year, cause: :held_back(study.height_after(section, steps)) }
    }
  }

  none
}

fn first_year_over(study: Study, schedule: Schedule, at: Size) -> Size? {
  claim every year in 0..study.year_count() {
    is_first_year_over(study, schedule, at, year) == (result == year)
  }

  for year in 0..study.year_count() {
    if is_over(section_probability(study, schedule, at, year), study.max_flood_probability) {
      return year
    }
  }

  none
}
