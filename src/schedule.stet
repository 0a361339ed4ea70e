// A schedule of raises, and the rules that say whether it can be built.
import ./study { DecidedRaise, Section, Study }

// For each year, how many steps a section stands above its present height. A raise counts from the
// start of its year.
pub type Track = List<Size>

// A track for each section, in the study's order.
pub type Schedule = List<Track>

pub fn steps_before(track: [Size], year: Size) -> Size {
  if year == 0 { 0 } else { track[year - 1] }
}

pub fn is_raised_in(track: [Size], year: Size) -> Bool { track[year] > steps_before(track, year) }

pub spec fn rises_in(track: [Size], year: Int) -> Bool {
  0 <= year < track.size and track[year] > if year == 0 { 0 } else { track[year - 1] }
}

pub spec fn follows_rules(track: [Size], most_steps: Int, min_gap: Int) -> Bool {
  (every year in 1..track.size { track[year - 1] <= track[year] })
    and (every steps in track { steps <= most_steps })
    and every later in 0..track.size {
      every earlier in 0..later {
        if rises_in(track, earlier) and rises_in(track, later) { later - earlier >= min_gap }
      }
    }
}

// The track has this raise, in exactly its year and size.
pub spec fn is_built(study: Study, track: [Size], raise: DecidedRaise) -> Bool {
  year = raise.year - study.first_year
  rises_in(track, year)
    and (track[year] - if year == 0 { 0 } else { track[year - 1] }) * study.step_cm
      == raise.raise_cm
}

// No other raise comes before the first open year, and none is too soon after the past one.
pub spec fn is_never_early(study: Study, section: Section, track: [Size]) -> Bool {
  every year in 0..track.size {
    calendar_year = study.first_year + year
    if rises_in(track, year) {
      (calendar_year >= study.first_open_year
          or any raise in section.decided_raises { raise.year == calendar_year })
        and if section.last_raised_year is some(last) {
          calendar_year - last >= study.min_years_between_raises
        }
    }
  }
}

pub spec fn is_buildable_track(study: Study, section: Section, track: [Size]) -> Bool {
  track.size == study.year_count()
    and follows_rules(track, study.steps_to_cap(section), study.min_years_between_raises)
    and (every raise in section.decided_raises { is_built(study, track, raise) })
    and is_never_early(study, section, track)
}

pub spec fn is_buildable(study: Study, schedule: Schedule) -> Bool {
  schedule.size == study.sections.size
    and every at, track in schedule { is_buildable_track(study, study.sections[at], track) }
}

pub fn check_track(track: [Size], most_steps: Size, min_gap: Int) -> Bool {
  claim result == follows_rules(track, most_steps, min_gap)

  var last_raise: Size? = none
  for year, steps in track {
    // `last_raise` is the latest raise so far, so it's the only one that can be too close.
    invariant if last_raise is some(last) { last < year and rises_in(track, last) }
    invariant every earlier in 0..year {
      if rises_in(track, earlier) { last_raise is some(last) and earlier <= last }
    }

    if steps < steps_before(track, year) or steps > most_steps { return false }
    if is_raised_in(track, year) {
      if last_raise is some(last) and year - last < min_gap { return false }
      last_raise = year
    }
  }

  true
}

fn check_decided(study: Study, section: Section, track: [Size]) -> Bool {
  claim result == every raise in section.decided_raises { is_built(study, track, raise) }

  section.decided_raises.all(raise => {
    year = raise.year - study.first_year
    0 <= year < track.size
      and is_raised_in(track, year)
      and (track[year] - steps_before(track, year)) * study.step_cm == raise.raise_cm
  })
}

fn check_start(study: Study, section: Section, track: [Size]) -> Bool {
  claim result == is_never_early(study, section, track)

  for year in 0..track.size {
    calendar_year = study.first_year + year
    is_resting = section.last_raised_year is some(last)
      and calendar_year - last < study.min_years_between_raises
    if not is_resting and calendar_year >= study.first_open_year { return true }
    if is_raised_in(track, year) and (is_resting or not study.is_decided(section, year)) {
      return false
    }
  }

  true
}

pub fn check_schedule(study: Study, schedule: Schedule) -> Bool {
  claim result == is_buildable(study, schedule)

  if schedule.size != study.sections.size { return false }
  for at, track in schedule {
    section = study.sections[at]
    most_steps = study.steps_to_cap(section)
    if track.size != study.year_count() { return false }
    if not check_track(track, most_steps, study.min_years_between_raises) { return false }
    if not check_decided(study, section, track) { return false }
    if not check_start(study, section, track) { return false }
  }

  true
}
