// Why a schedule whose tracks can't shrink under their ceilings is safe, and has no needless step.
part of trim

spec fn are_allowed(study: Study, ceilings: [Probability]) -> Bool {
  tallest = tallest_schedule(study)
  every year, ceiling in ceilings { ceiling <= allowed_probability(study, tallest, year) }
}

spec fn keeps_ceilings(
  study: Study,
  section: Section,
  track: [Size],
  ceilings: [Probability],
) -> Bool {
  every year, steps in track {
    is_within(study.probability_after(section, steps, year), ceilings[year])
  }
}

spec fn may_shrink(
  study: Study,
  section: Section,
  track: [Size],
  year: Size,
  ceilings: [Probability],
) -> Bool {
  rises_in(track, year)
    and not study.is_decided(section, year)
    and every later in year..track.size {
      track[later] > 0
        and is_within(study.probability_after(section, track[later] - 1, later), ceilings[later])
    }
}

spec fn is_trimmed(study: Study, section: Section, track: [Size], ceilings: [Probability]) -> Bool {
  is_buildable_track(study, section, track)
    and keeps_ceilings(study, section, track, ceilings)
    and every year in 0..track.size { not may_shrink(study, section, track, year, ceilings) }
}

proof fn higher_limit_is_kept(probability: Probability, lower: Probability, higher: Probability) {
  require lower <= higher, is_within(probability, lower)
  claim is_within(probability, higher)
}

proof fn trimmed_is_safe_enough(study: Study, schedule: Schedule, ceilings: [Probability]) {
  require schedule.size == study.sections.size, ceilings.size == study.year_count()
  require every at, track in schedule { is_trimmed(study, study.sections[at], track, ceilings) }
  require are_allowed(study, ceilings)
  claim is_safe_enough(study, schedule)

  tallest = tallest_schedule(study)
  prove every year in 0..study.year_count() {
    every at in 0..study.sections.size {
      is_within(
        section_probability(study, schedule, at, year),
        allowed_probability(study, tallest, year),
      )
    }
  } by {
    higher_limit_is_kept(
      section_probability(study, schedule, at, year),
      ceilings[year],
      allowed_probability(study, tallest, year),
    )
  }
}

// A step lower, the section would pass a ceiling that every section keeps now.
proof fn step_is_needed(
  study: Study,
  schedule: Schedule,
  ceilings: [Probability],
  at: Size,
  year: Size,
) {
  require is_buildable(study, schedule), ceilings.size == study.year_count(), at < schedule.size
  require every other, track in schedule {
    keeps_ceilings(study, study.sections[other], track, ceilings)
  }

  require rises_in(schedule[at], year), not study.is_decided(study.sections[at], year)
  require not may_shrink(study, study.sections[at], schedule[at], year, ceilings)
  claim is_needed(study, schedule, at, year)

  prove every later in year..study.year_count() { schedule[at][later] > 0 }
  prove every ceiling in ceilings {
    every higher: Probability {
      every lower: Probability {
        if lower <= higher and is_within(higher, ceiling) { is_within(lower, ceiling) }
      }
    }
  } by {
    lower_stays_within(ceiling)
  }
}

proof fn trimmed_steps_are_needed(study: Study, schedule: Schedule, ceilings: [Probability]) {
  require schedule.size == study.sections.size, ceilings.size == study.year_count()
  require every at, track in schedule { is_trimmed(study, study.sections[at], track, ceilings) }
  claim has_no_needless_step(study, schedule)

  prove every at, section in study.sections {
    every year in 0..study.year_count() {
      if rises_in(schedule[at], year) and not study.is_decided(section, year) {
        is_needed(study, schedule, at, year)
      }
    }
  } by {
    step_is_needed(study, schedule, ceilings, at, year)
  }
}
