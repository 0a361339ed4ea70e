// Why the earliest track can be built, and why no track is ever higher than the tallest.
part of reach

// The decided steps grow by a year's raise, and in no other year.
proof fn steps_of_one_year(study: Study, decided: [DecidedRaise], year: Int) {
  require every second in 0..decided.size {
    every first in 0..second { decided[first].year != decided[second].year }
  }

  claim every raise in decided {
    if raise.year == study.first_year + year {
      steps_by(study, decided, year)
        == steps_by(study, decided, year - 1) + raise.raise_cm / study.step_cm
    }
  }

  claim steps_by(study, decided, year) == steps_by(study, decided, year - 1)
    or any raise in decided { raise.year == study.first_year + year }

  if decided.size > 0 { steps_of_one_year(study, decided[..decided.size - 1], year) }
}

proof fn steps_at_both_ends(study: Study, decided: [DecidedRaise]) {
  require every raise in decided {
    study.first_year <= raise.year <= study.last_year and raise.raise_cm % study.step_cm == 0
  }

  claim steps_by(study, decided, -1) == 0
  claim steps_by(study, decided, study.year_count() - 1) * study.step_cm
    == decided.sum(raise => raise.raise_cm)

  if decided.size > 0 { steps_at_both_ends(study, decided[..decided.size - 1]) }
}

proof fn one_added_raise_fits(
  study: Study,
  section: Section,
  track: [Size],
  first: Size,
  added: Size,
) {
  require is_consistent(study, section), track.size == study.year_count()
  require added <= room(study, section)
  require first == track.size or is_open(study, section, first)
  require every year, steps in track {
    steps == steps_by(study, section.decided_raises, year) + if year >= first { added } else { 0 }
  }

  claim is_buildable_track(study, section, track)

  decided = section.decided_raises
  steps_at_both_ends(study, decided)
  prove every year in 1..track.size { track[year - 1] <= track[year] }
  prove every year in 0..track.size { track[year] <= study.steps_to_cap(section) }

  // It rises only in the decided years and in one open year, and those all keep the gap.
  prove every year in 0..track.size {
    if rises_in(track, year) {
      year == first or any raise in decided { raise.year == study.first_year + year }
    }
  }

  prove every raise in decided { is_built(study, track, raise) } by {
    steps_of_one_year(study, decided, raise.year - study.first_year)
  }
}

// What a track has beyond its decided steps in a year, which may be the one before the study.
spec fn added_by(study: Study, section: Section, track: [Size], year: Int) -> Int {
  (track.get(year) else 0) - steps_by(study, section.decided_raises, year)
}

proof fn added_steps_grow_when_open(
  study: Study,
  section: Section,
  track: [Size],
  year: Int,
  later: Int,
) {
  require is_consistent(study, section), is_buildable_track(study, section, track)
  require -1 <= year <= later < track.size
  claim added_by(study, section, track, year) <= added_by(study, section, track, later)
  claim added_by(study, section, track, year) == added_by(study, section, track, later)
    or any between in year + 1..=later { is_open(study, section, between) }

  if year < later {
    added_steps_grow_when_open(study, section, track, year, later - 1)
    steps_of_one_year(study, section.decided_raises, later)
  }
}

proof fn added_steps_are_limited(study: Study, section: Section, track: [Size], first: Size) {
  require is_consistent(study, section), is_buildable_track(study, section, track)
  require every year in 0..first { not is_open(study, section, year) }
  claim every year in 0..track.size {
    added_by(study, section, track, year) <= if year < first { 0 } else { room(study, section) }
  } by {
    added_steps_grow_when_open(study, section, track, -1, year)
    added_steps_grow_when_open(study, section, track, year, track.size - 1)
  }
}
