// The works that a schedule calls for, what they cost, and which sections they take to the cap. A
// work is one year's raises, and the calendar is all of them.
import ./schedule { Schedule, is_buildable, is_raised_in, rises_in, steps_before }
import ./study { DecidedRaise, Study }

pub data Raise { year: Size, section: Size, from_cm: Int, to_cm: Int }

// The raise goes up, by whole steps, and stays within the cap.
pub spec fn is_sound(study: Study, raise: Raise) -> Bool {
  raise.section < study.sections.size
    and study.sections[raise.section].height_cm <= raise.from_cm < raise.to_cm
    and raise.to_cm <= study.sections[raise.section].max_height_cm
    and (raise.to_cm - raise.from_cm) % study.step_cm == 0
}

// A section's later raise waits the minimum number of years, and finds that no height was lost.
pub spec fn may_follow(study: Study, earlier: Raise, later: Raise) -> Bool {
  earlier.section != later.section
    or (earlier.to_cm <= later.from_cm
      and later.year - earlier.year >= study.min_years_between_raises)
}

// The raise is just the one that was decided for section `at`.
spec fn carries_out(study: Study, raise: Raise, at: Int, decided: DecidedRaise) -> Bool {
  raise.section == at
    and study.first_year + raise.year == decided.year
    and raise.to_cm - raise.from_cm == decided.raise_cm
}

// The raise is decided or in an open year, and it's long enough after the one before the study.
spec fn is_not_early(study: Study, raise: Raise) -> Bool {
  section = study.sections.get(raise.section) else return false
  year = study.first_year + raise.year
  (year >= study.first_open_year or any decided in section.decided_raises {
    carries_out(study, raise, raise.section, decided)
  }) and if section.last_raised_year is some(last) { year - last >= study.min_years_between_raises }
}

spec fn is_scheduled(study: Study, schedule: Schedule, raise: Raise) -> Bool {
  if raise.section >= schedule.size or raise.section >= study.sections.size { return false }
  track = schedule[raise.section]
  base = study.sections[raise.section].height_cm
  rises_in(track, raise.year)
    and raise.from_cm == base + steps_before(track, raise.year) * study.step_cm
    and raise.to_cm == base + track[raise.year] * study.step_cm
}

spec fn raise_count(tracks: [List<Size>], year: Int) -> Int {
  tracks.count(track => rises_in(track, year))
}

// The raises go by year, and within a year in the study's order, so none is there twice.
pub spec fn is_in_order(calendar: [Raise]) -> Bool {
  every later in 0..calendar.size {
    every earlier in 0..later {
      calendar[earlier].year < calendar[later].year
        or (calendar[earlier].year == calendar[later].year
          and calendar[earlier].section < calendar[later].section)
    }
  }
}

proof fn scheduled_may_follow(study: Study, schedule: Schedule, earlier: Raise, later: Raise) {
  require is_buildable(study, schedule)
  require is_scheduled(study, schedule, earlier), is_scheduled(study, schedule, later)
  require earlier.section != later.section or earlier.year < later.year
  claim may_follow(study, earlier, later)
}

// The calendar has the raises of the years before `year`, and those in it of sections before `end`.
spec fn lists_up_to(calendar: [Raise], schedule: Schedule, year: Int, end: Int) -> Bool {
  every at, track in schedule {
    every past in 0..=year {
      if rises_in(track, past) and (past < year or at < end) {
        any raise in calendar { raise.section == at and raise.year == past }
      }
    }
  }
}

// Lists all of the schedule's raises by year, and within a year in the study's order.
pub fn raises(study: Study, schedule: Schedule) -> List<Raise> {
  proved require is_buildable(study, schedule)
  claim every raise in result { is_scheduled(study, schedule, raise) }
  claim result.size == range_list(0, study.year_count()).sum(year => raise_count(schedule, year))
  claim every raise in result { is_sound(study, raise) }
  claim is_in_order(result)
  claim every raise in result { is_not_early(study, raise) }

  claim every at, section in study.sections {
    every decided in section.decided_raises {
      any raise in result { carries_out(study, raise, at, decided) }
    }
  }

  claim every later in 0..result.size {
    every earlier in 0..later { may_follow(study, result[earlier], result[later]) }
  } by {
    scheduled_may_follow(study, schedule, result[earlier], result[later])
  }

  var found = List<Raise>()
  for year in 0..study.year_count() {
    // So far the calendar has just the raises of the earlier years, in order.
    invariant is_in_order(found)
    invariant lists_up_to(found, schedule, year, 0)
    invariant found.size == range_list(0, year).sum(past => raise_count(schedule, past))

    spec earlier_count = found.size
    for at, track in schedule {
      invariant every raise in found {
        is_scheduled(study, schedule, raise)
          and (raise.year < year or (raise.year == year and raise.section < at))
      }

      invariant found.size == earlier_count + raise_count(schedule[..at], year)

      if not is_raised_in(track, year) { continue }
      section = study.sections[at]
      found.push(Raise {
        year,
        section: at,
        from_cm: study.height_after(section, steps_before(track, year)),
        to_cm: study.height_after(section, track[year]),
      })
    }
  }

  found
}

// Splits a calendar into its works, each of which pays for one setup.
pub fn works_by_year(calendar: [Raise]) -> List<[Raise]> {
  proved require is_in_order(calendar)

  // Every raise is in just one work.
  claim result.flat_map(work => work) == calendar

  // Raises share a setup only if they're in the same year, and no year has two setups.
  claim every work in result {
    work.size > 0 and every raise in work { raise.year == work[0].year }
  }

  claim every later in 0..result.size {
    every earlier in 0..later { result[earlier][0].year < result[later][0].year }
  }

  calendar.chunks_by(raise => raise.year)
}

// Returns the cost of one raise, without the setup cost and before discounting.
pub fn Raise.cost(self, study: Study) -> F64 {
  study.sections[@section].raise_cost(@from_cm, @to_cm)
}

// Returns the cost of a work, whose raises share the setup cost, before discounting.
pub fn work_cost(study: Study, work: [Raise]) -> F64 {
  var total: F64 = study.setup_cost
  for raise in work { total += raise.cost(study) }
  total
}

// The amounts are discounted. `setup_saved` is what each raise paying for its own setup would add.
pub data Construction { cost: F64, setup_saved: F64 }

pub fn construction(study: Study, calendar: [Raise]) -> Construction {
  proved require is_in_order(calendar)

  var cost = 0.0, setup_saved = 0.0
  for work in works_by_year(calendar) {
    discount = study.discount(work[0].year)
    cost += work_cost(study, work) * discount
    setup_saved += study.setup_cost * discount * F64(work.size - 1)
  }

  Construction { cost, setup_saved }
}

spec fn height_in(study: Study, schedule: Schedule, at: Int, year: Int) -> Int {
  require 0 <= at < study.sections.size, at < schedule.size, 0 <= year < schedule[at].size

  study.sections[at].height_cm + schedule[at][year] * study.step_cm
}

spec fn is_capped_in(study: Study, schedule: Schedule, at: Int, year: Int) -> Bool {
  require 0 <= at < study.sections.size, at < schedule.size, 0 <= year < schedule[at].size

  height_in(study, schedule, at, year) + study.step_cm > study.sections[at].max_height_cm
}

pub fn final_height(study: Study, schedule: Schedule, at: Size) -> Int {
  claim result == height_in(study, schedule, at, study.last_year - study.first_year)

  study.height_after(study.sections[at], schedule[at][study.year_count() - 1])
}

// Lists the sections that end so high that one more step would pass their cap.
pub fn capped_sections(study: Study, schedule: Schedule) -> List<Size> {
  proved require is_buildable(study, schedule)
  claim every at in 0..study.sections.size {
    result.has(at) == is_capped_in(study, schedule, at, study.year_count() - 1)
  }

  // They're in the study's order, and none is there twice.
  claim every place in 1..result.size { result[place - 1] < result[place] }

  var capped = List<Size>()
  for at, section in study.sections {
    invariant every done in capped {
      done < at
        and schedule[done][study.year_count() - 1] >= study.steps_to_cap(study.sections[done])
    }

    if schedule[at][study.year_count() - 1] >= study.steps_to_cap(section) { capped.push(at) }
  }

  capped
}

// Returns the year from which a capped section has no room for another step.
pub fn capped_since(study: Study, schedule: Schedule, at: Size) -> Size {
  proved require is_buildable(study, schedule)
  claim result < study.year_count()
  claim every year in 0..study.year_count() {
    (year >= result) == is_capped_in(study, schedule, at, year)
  }

  schedule[at].find(study.steps_to_cap(study.sections[at]))
    else panic("a capped section gets there")
}
