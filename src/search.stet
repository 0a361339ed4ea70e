// Improves a schedule until none of its moves helps. The moves only propose schedules, and
// `Search.consider` checks them, so the rules hold whatever a move does.
import ./climb { cheapest_climb }
import ./conflict { has_no_conflict }
import ./ladder { Ladder }
import ./reach { tallest_schedule }
import ./risk {
  can_keep_limit, check_safety, is_safe_enough, keeps_limit, lower_stays_within, tallest_is_safest,
}
import ./schedule {
  Schedule, check_schedule, check_track, is_buildable, is_raised_in, steps_before,
}
import ./study { Study }
import ./tables { Tables, starting_schedule }
import ./trim { has_no_needless_step, trimmed }

// A smaller share of the cost than this may be only rounding.
const least_gain = 1e-12

// A round of shaking is slow, so it has to save this share of the cost to earn another.
const least_shake_gain = 0.001

const attempts = 5

// Each cut of a joint work takes two long climbs, so a large work is cut in only this many places.
const most_cuts = 25

type Search { tables: read Tables, best: Schedule, cost: F64 }
  claim is_buildable(@tables.study, @best)
  claim is_safe_enough(@tables.study, @best)

// Returns the cheapest schedule that the search finds.
pub fn best_schedule(study: Study) -> Schedule {
  proved require has_no_conflict(study)
  claim is_buildable(study, result)
  claim is_safe_enough(study, result)
  claim has_no_needless_step(study, result)

  // Saving money never costs a limit that building as high and as soon as possible would have kept.
  claim if keeps_limit(study, tallest_schedule(study)) { keeps_limit(study, result) }

  // If any schedule can keep the limit, this one does, unless a lower dike can be safer.
  claim if can_keep_limit(study) and tallest_is_safest(study) { keeps_limit(study, result) }

  // The tallest schedule keeps any limit that some schedule does.
  prove if can_keep_limit(study) and tallest_is_safest(study) {
    keeps_limit(study, tallest_schedule(study))
  } by {
    lower_stays_within(study.max_flood_probability)
  }

  tables = Tables(study)
  start = starting_schedule(study)
  at_start = Search { tables, cost: tables.cost(start), best: start }
  var search = copy at_start

  // Which section is the weakest changes as the sea rises, and a search seldom gets far from its
  // first ladder. So start from the order of weakness in several years.
  for attempt in 0..attempts {
    year = (study.year_count() - 1) * attempt / (attempts - 1)
    var trial = copy at_start
    trial.try_ladder(Ladder.weakest_first(tables, trial.whole_ring(), year))
    trial.settle()
    search.consider(trial.best)
  }

  search.polish()
  if study.sections.size > 1 { search.shake() }  // One section's climb is exact.
  trimmed(study, search.best)
}

fn Search.whole_ring(self) -> List<Size> { List.filled_by(@best.size, at => at) }

// Lists the sections that have a raise in a year, other than a decided one.
fn Search.added_in(self, year: Size) -> List<Size> {
  @whole_ring().filter(at => @tables.sections[at].is_open[year] and is_raised_in(@best[at], year))
}

// Replans each section and then the whole ring, until neither helps.
fn Search.settle(edit self) {
  loop {
    cost_before = @cost
    @replan_sections()
    @replan_jointly(@whole_ring())
    if not (@cost < cost_before) { return }
  }
}

// Also tries joint works of every pair of sections and of all but one, and once those don't help,
// splitting or resizing each work. They're many, so they're kept for the best attempt.
fn Search.polish(edit self) {
  loop {
    cost_before = @cost
    for at in 0..@best.size {
      for partner in 0..at { @replan_jointly([partner, at]) }
      if @best.size > 3 { @replan_jointly(@whole_ring().filter(other => other != at)) }
    }

    @settle()
    if @cost < cost_before { continue }
    for year in 0..@tables.study.year_count() {
      @split_work(year)
      if @tables.has_closed_years { @resize_work(year) }
    }

    if not (@cost < cost_before) { return }
  }
}

// Some better schedules can only be reached by way of a dearer one, so these moves force a change
// and let the sections adapt. They come last, so they can't lead the others astray.
fn Search.shake(edit self) {
  loop {
    cost_before = @cost
    @stagger_ring()

    // The first works weigh most, and taking them all would make a long study several times slower.
    var works_left = @best.size + 1
    for year in 0..@tables.study.year_count() {
      if works_left == 0 { break }
      @join_work(year)
      if @added_in(year).is_empty() { continue }
      @move_work(year)
      @resize_work(year)
      works_left -= 1
    }

    if @cost < cost_before { @settle() }
    if not (@cost < cost_before * (1.0 - least_shake_gain)) { return }
  }
}

// A joint climb keeps the whole gap between any two works, so one section may be waiting for
// another's turn. This lets them go at different times. Those that then go too often may only do
// better together, so they also get a joint climb.
fn Search.stagger_ring(edit self) {
  ladder = Ladder.through(@tables, @whole_ring(), @best)
  (climbed, hasty) = @staggered(ladder) else return
  @consider_replanned(climbed)
  if hasty.size > 1 {
    @consider_replanned(
      cheapest_climb(@tables, climbed, Ladder.through(@tables, hasty, climbed)) else return
    )
  }
}

// The sections that are free to join a work may only gain by it if they all do. Groups of two, or
// of all but one, are left to `polish`.
fn Search.join_work(edit self, year: Size) {
  if not @best.any(track => is_raised_in(track, year)) { return }
  open = @whole_ring().filter(at => @tables.sections[at].is_open[year])
  if 2 < open.size < @best.size - 1 { @replan_jointly(open) }
}

// No section leaves a work while the others pay for its setup. So this bars them all from its year
// and the gap before it, and then from its year and the gap after it.
fn Search.move_work(edit self, year: Size) {
  gap = @tables.study.min_years_between_raises
  years_left = @tables.study.year_count() - 1 - year
  for (first, last) in [(year - min(gap, year), year), (year, year + min(gap, years_left))] {
    var moved = copy @best
    for at in @added_in(year) {
      ladder = Ladder.of_section(@tables, at)
      moved = cheapest_climb(@tables, moved, ladder, :outside(first, last)) else continue
    }

    @consider_replanned(moved)
  }
}

// The strongest sections of a joint work may do better to wait together, and the weakest to go
// ahead together. So this cuts a year's work along its order of strength, and replans each side
// that has more than a pair.
fn Search.split_work(edit self, year: Size) {
  sections = @tables.sections
  var raised = @added_in(year)
  raised.sort_by(at => {
    sections[at].probability[steps_before(@best[at], year) - sections[at].decided[year]][year]
  })

  for left_out in 0..raised.size - 2 by raised.size / most_cuts + 1 {
    @replan_jointly(raised[..raised.size - left_out])
    @replan_jointly(raised[left_out..])
  }
}

// No ladder takes sections a step up or down together if they reach their heights in different
// years. So this bars each from the height that it has after a work, and from one next to it, and
// then lets each replan freely.
fn Search.resize_work(edit self, year: Size) {
  if @added_in(year).is_empty() { return }
  for side in [-1, 1] {
    var resized = copy @best
    for at, section in @tables.sections {
      added = section.added(@best[at], year)
      ladder = Ladder.skipping(@tables, at, [added, added + side])
      resized = cheapest_climb(@tables, resized, ladder) else continue
    }

    @consider_replanned(resized)
  }
}

fn Search.consider_replanned(edit self, take proposal: Schedule) {
  for at in 0..proposal.size { proposal = replanned(@tables, proposal, at) }
  @consider(proposal)
}

fn Search.consider(edit self, take proposal: Schedule) {
  if proposal == @best { return }  // Most moves find nothing new.
  if not check_schedule(@tables.study, proposal) { panic("a move follows the building rules") }
  cost = @tables.cost(proposal)
  if cost < @cost * (1.0 - least_gain) {
    if not check_safety(@tables.study, proposal) {
      panic("a schedule that's too risky costs infinity")
    }

    (@best, @cost) = (proposal, cost)
  }
}

fn Search.try_ladder(edit self, ladder: Ladder) {
  if @tables.has_closed_years { return @try_staggered(ladder) }
  @consider(cheapest_climb(@tables, @best, ladder) else panic("the top rung is safe enough"))
}

// Lets a group move in any year, and then replans the members that were raised too often. It
// returns those members too.
fn Search.staggered(self, ladder: Ladder) -> (Schedule, List<Size>)? {
  study = @tables.study
  var climbed = try cheapest_climb(@tables, @best, ladder, :without_gap)
  hasty = ladder.members.filter(at => {
    most_steps = study.steps_to_cap(study.sections[at])
    not check_track(climbed[at], most_steps, study.min_years_between_raises)
  })

  for at in hasty { climbed = replanned(@tables, climbed, at) }
  (climbed, hasty)
}

// Sections that are open in different years may need works that are closer than the gap. Even so,
// the ladder may have no safe climb.
fn Search.try_staggered(edit self, ladder: Ladder) {
  (climbed, hasty) = @staggered(ladder) else return
  @consider(climbed)

  // Unless some were replanned, that was at least as cheap as a climb that keeps the gap.
  if not hasty.is_empty() {
    @consider(cheapest_climb(@tables, @best, ladder) else return)
  }
}

// Gives one section its best track for what the others do, which has to be safe enough.
fn replanned(tables: Tables, schedule: Schedule, at: Size) -> Schedule {
  cheapest_climb(tables, schedule, Ladder.of_section(tables, at))
    else panic("the top rung is safe enough")
}

// Gives each section in turn its best schedule for what the others do.
fn Search.replan_sections(edit self) {
  for at in 0..@best.size { @consider(replanned(@tables, @best, at)) }
}

// Raising one section gains nothing while another is as weak, and leaving a joint work costs a new
// setup. So some improvements only show when several sections move together.
fn Search.replan_jointly(edit self, members: [Size]) {
  @try_ladder(Ladder.through(@tables, members, @best))
}
