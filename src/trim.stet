// Takes needless steps out of a schedule. The search can't see them if they cost nothing.
part proofs/trim

import ./curve { Probability }
import ./reach { tallest_schedule }
import ./risk {
  allowed_probability, is_over, is_safe_enough, is_within, lower_stays_within, risk_in,
  section_probability,
}
import ./schedule { Schedule, Track, is_buildable, is_buildable_track, is_raised_in, rises_in }
import ./study { Section, Study }

// If the raise in `year` were a step smaller, the section would be a step lower from then on. The
// step is needed if that would make some year's risk higher.
spec fn is_needed(study: Study, schedule: Schedule, at: Size, year: Size) -> Bool {
  any later in year..study.year_count() {
    schedule[at][later] > 0 and every other in 0..study.sections.size {
      study.probability_after(study.sections[at], schedule[at][later] - 1, later)
        > section_probability(study, schedule, other, later)
    }
  }
}

pub spec fn has_no_needless_step(study: Study, schedule: Schedule) -> Bool {
  every at, section in study.sections {
    every year in 0..study.year_count() {
      if rises_in(schedule[at], year) and not study.is_decided(section, year) {
        is_needed(study, schedule, at, year)
      }
    }
  }
}

// Lowers each section as far as it can go with no year's risk higher. A smaller raise never costs
// more to build, so the total is no higher either.
pub fn trimmed(study: Study, schedule: Schedule) -> Schedule {
  proved require is_buildable(study, schedule), is_safe_enough(study, schedule)
  claim is_buildable(study, result)
  claim is_safe_enough(study, result)
  claim has_no_needless_step(study, result)

  ceilings = ceilings_of(study, schedule)
  var lean: Schedule = []
  for at, section in study.sections {
    // The ceilings are fixed, so trimming one section can't give another a needless step.
    invariant lean.size == at
    invariant every done, track in lean { is_trimmed(study, study.sections[done], track, ceilings) }

    lean.push(trimmed_track(study, section, schedule[at], ceilings))
  }

  proof trimmed_is_safe_enough(study, lean, ceilings)
  proof trimmed_steps_are_needed(study, lean, ceilings)
  lean
}

// Returns each year's risk, which a section may pass by the limit's margin, since equal risks can
// round differently. It's never above what's allowed, or that margin could be used twice.
fn ceilings_of(study: Study, schedule: Schedule) -> List<Probability> {
  proved require is_buildable(study, schedule), is_safe_enough(study, schedule)
  claim result.size == study.year_count()
  claim every at, section in study.sections { keeps_ceilings(study, section, schedule[at], result) }
  claim are_allowed(study, result)

  tallest = tallest_schedule(study)
  var ceilings = List<Probability>()
  for year in 0..study.year_count() {
    invariant ceilings.size == year
    invariant every past, ceiling in ceilings {
      ceiling <= allowed_probability(study, tallest, past) and every at in 0..study.sections.size {
        is_within(section_probability(study, schedule, at, past), ceiling)
      }
    }

    risk = risk_in(study, schedule, year).probability
    allowed = allowed_probability(study, tallest, year)
    proof lower_stays_within(risk)
    prove is_within(risk, risk)
    ceilings.push(if risk < allowed { risk } else { allowed })
  }

  ceilings
}

// The earliest raises shrink first, which lowers the section in the most years.
fn trimmed_track(
  study: Study,
  section: Section,
  take track: Track,
  ceilings: [Probability],
) -> Track {
  proved require is_buildable_track(study, section, track), ceilings.size == track.size
  proved require keeps_ceilings(study, section, track, ceilings)
  claim is_trimmed(study, section, result, ceilings)

  while first_to_shrink(study, section, track, ceilings) is some(year) {
    track = shrunk(study, section, track, year)
  }

  track
}

fn first_to_shrink(
  study: Study,
  section: Section,
  track: [Size],
  ceilings: [Probability],
) -> Size? {
  proved require is_buildable_track(study, section, track), ceilings.size == track.size
  claim if result is some(year) { may_shrink(study, section, track, year, ceilings) }
  claim if result is none {
    every year in 0..track.size { not may_shrink(study, section, track, year, ceilings) }
  }

  for year in 0..track.size {
    if not is_raised_in(track, year) or study.is_decided(section, year) { continue }
    if can_be_lower(study, section, track, year, ceilings) { return year }
  }

  none
}

// Says whether a section keeps its ceilings if it's a step lower from `year` on.
fn can_be_lower(
  study: Study,
  section: Section,
  track: [Size],
  year: Size,
  ceilings: [Probability],
) -> Bool {
  for later in year..track.size {
    probability = study.probability_after(section, track[later] - 1, later)
    if is_over(probability, ceilings[later]) { return false }
  }

  true
}

fn shrunk(study: Study, section: Section, track: [Size], year: Size) -> Track {
  proved require is_buildable_track(study, section, track)
  proved require rises_in(track, year), not study.is_decided(section, year)
  claim is_buildable_track(study, section, result)
  claim every other, steps in result {
    steps == track[other] - if other < year { 0 } else { 1 }
  }

  List.filled_by(track.size, other => if other < year { track[other] } else { track[other] - 1 })
}
