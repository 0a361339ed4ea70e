// Improves a schedule in three stages: `explore`, `polish` and `shake`. This file says which moves
// each stage runs, and when, and moves.stet says what each move does. The moves only propose
// schedules, and `Search.consider` checks them, so the rules hold whatever a move does.
//
// A year is closed to a section if `first_open_year`, or a past or decided raise, keeps the program
// from raising it then.
part moves

import ./climb { cheapest_climb }
import ./conflict { has_no_conflict }
import ./ladder { Ladder }
import ./reach { tallest_schedule }
import ./risk {
  can_keep_limit, check_safety, is_safe_enough, keeps_limit, lower_stays_within, tallest_is_safest,
}
import ./schedule {
  Schedule, check_schedule, check_track, is_buildable, is_raised_in, steps_before,
}
import ./study { Study }
import ./tables { Tables, starting_schedule }
import ./trim { has_no_needless_step, trimmed }

// A smaller share of the cost than this may be only rounding.
const least_gain = 1e-12

// A round of shaking is slow, so it has to save this share of the cost to earn another.
const least_shake_gain = 0.001

const attempts = 5

type Search { tables: read Tables, best: Schedule, cost: F64 }
  claim is_buildable(@tables.study, @best)
  claim is_safe_enough(@tables.study, @best)

// Returns the cheapest schedule that the search finds.
pub fn best_schedule(study: Study) -> Schedule {
  proved require has_no_conflict(study)
  claim is_buildable(study, result)
  claim is_safe_enough(study, result)
  claim has_no_needless_step(study, result)

  // Saving money never costs a limit that building as high and as soon as possible would have kept.
  claim if keeps_limit(study, tallest_schedule(study)) { keeps_limit(study, result) }

  // If any schedule can keep the limit, this one does, unless a lower dike can be safer.
  claim if can_keep_limit(study) and tallest_is_safest(study) { keeps_limit(study, result) }

  // The tallest schedule keeps any limit that some schedule does.
  prove if can_keep_limit(study) and tallest_is_safest(study) {
    keeps_limit(study, tallest_schedule(study))
  } by {
    lower_stays_within(study.max_flood_probability)
  }

  tables = Tables(study)
  start = starting_schedule(study)
  var search = Search { tables, cost: tables.cost(start), best: start }
  search.explore()
  search.polish()
  if study.sections.size > 1 { search.shake() }  // One section's climb is exact.
  trimmed(study, search.best)
}

// Which section is the weakest changes as the sea rises, and a search seldom gets far from its
// first ladder. So the first stage makes several attempts, each from the order of weakness in
// another year.
fn Search.explore(edit self) {
  start = copy self
  for attempt in 0..attempts {
    year = (@tables.study.year_count() - 1) * attempt / (attempts - 1)
    var trial = copy start
    trial.climb_jointly(Ladder.weakest_first(@tables, @whole_ring(), year))
    trial.settle()
    @consider(trial.best)
  }
}

// The second stage tries joint works of every pair of sections and of all but one. They're many, so
// they're kept for the best attempt. Once they don't help, it splits each work. It resizes each
// work too, but only if some year is closed, since sections are then often raised in different
// years.
fn Search.polish(edit self) {
  loop {
    cost_before = @cost
    for at in 0..@section_count() {
      for partner in 0..at { @replan_jointly([partner, at]) }
      if @section_count() > 3 { @replan_jointly(@whole_ring().filter(other => other != at)) }
    }

    @settle()
    if @cost < cost_before { continue }
    for year in 0..@tables.study.year_count() {
      @split_work(year)
      if @tables.has_closed_years { @resize_work(year) }
    }

    if not (@cost < cost_before) { return }
  }
}

// Some better schedules can only be reached by way of a dearer one, so the third stage forces
// changes and lets the sections adapt. It comes last, so that it can't lead the others astray. All
// of its moves run whether or not any year is closed.
fn Search.shake(edit self) {
  loop {
    cost_before = @cost
    @spread_works()

    // The first works weigh most, and taking them all would make a long study several times slower.
    var works_left = @section_count() + 1
    for year in 0..@tables.study.year_count() {
      if works_left == 0 { break }
      @join_work(year)
      if @added_in(year).is_empty() { continue }
      @move_work(year)
      @resize_work(year)
      works_left -= 1
    }

    if @cost < cost_before { @settle() }
    if not (@cost < cost_before * (1.0 - least_shake_gain)) { return }
  }
}

// Replans each section and then the whole ring, until neither helps. Every stage uses this.
fn Search.settle(edit self) {
  loop {
    cost_before = @cost
    @replan_sections()
    @replan_jointly(@whole_ring())
    if not (@cost < cost_before) { return }
  }
}

// Moves to a schedule if it's cheaper. Nothing else changes `best`.
fn Search.consider(edit self, take proposal: Schedule) {
  if proposal == @best { return }  // Most moves find nothing new.
  if not check_schedule(@tables.study, proposal) { panic("a move follows the building rules") }
  cost = @tables.cost(proposal)
  if cost < @cost * (1.0 - least_gain) {
    if not check_safety(@tables.study, proposal) {
      panic("a schedule that's too risky costs infinity")
    }

    (@best, @cost) = (proposal, cost)
  }
}

fn Search.section_count(self) -> Size { @tables.sections.size }

fn Search.whole_ring(self) -> List<Size> { List.filled_by(@section_count(), at => at) }

// Lists the sections that have a raise in a year, other than a decided one.
fn Search.added_in(self, year: Size) -> List<Size> {
  @whole_ring().filter(at => @tables.sections[at].is_open[year] and is_raised_in(@best[at], year))
}
