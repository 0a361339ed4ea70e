// A schedule of raises, and the rules that say whether it can be built.
import ./study { Study }

// For each year, how many steps a section stands above its present height. A raise counts from the
// start of its year.
pub type Track = List<Size>

// A track for each section, in the study's order.
pub type Schedule = List<Track>

pub fn steps_before(track: [Size], year: Size) -> Size {
  if year == 0 { 0 } else { track[year - 1] }
}

pub fn is_raised_in(track: [Size], year: Size) -> Bool { track[year] > steps_before(track, year) }

pub spec fn rises_in(track: [Size], year: Int) -> Bool {
  0 <= year < track.size and track[year] > if year == 0 { 0 } else { track[year - 1] }
}

pub spec fn follows_rules(track: [Size], most_steps: Int, min_gap: Int) -> Bool {
  (every year in 1..track.size { track[year - 1] <= track[year] })
    and (every steps in track { steps <= most_steps })
    and every later in 0..track.size {
      every earlier in 0..later {
        if rises_in(track, earlier) and rises_in(track, later) { later - earlier >= min_gap }
      }
    }
}

pub spec fn is_buildable(study: Study, schedule: Schedule) -> Bool {
  schedule.size == study.sections.size and every at, track in schedule {
    track.size == study.year_count()
      and follows_rules(
        track,
        study.steps_to_cap(study.sections[at]),
        study.min_years_between_raises,
      )
  }
}

pub fn check_track(track: [Size], most_steps: Size, min_gap: Int) -> Bool {
  claim result == follows_rules(track, most_steps, min_gap)

  var last_raise: Size? = none
  for year, steps in track {
    // `last_raise` is the latest raise so far, so it's the only one that can be too close.
    invariant if last_raise is some(last) { last < year and rises_in(track, last) }
    invariant every earlier in 0..year {
      if rises_in(track, earlier) { last_raise is some(last) and earlier <= last }
    }

    if steps < steps_before(track, year) or steps > most_steps { return false }
    if is_raised_in(track, year) {
      if last_raise is some(last) and year - last < min_gap { return false }
      last_raise = year
    }
  }

  true
}

pub fn check_schedule(study: Study, schedule: Schedule) -> Bool {
  claim result == is_buildable(study, schedule)

  if schedule.size != study.sections.size { return false }
  for at, track in schedule {
    most_steps = study.steps_to_cap(study.sections[at])
    if track.size != study.year_count() { return false }
    if not check_track(track, most_steps, study.min_years_between_raises) { return false }
  }

  true
}
