// The search's moves. They propose schedules to `Search.consider`. search.stet says when each runs.
part of search

// Each cut of a joint work takes two long climbs, so a large work is cut in only this many places.
const most_cuts = 25

// Gives each section in turn its best schedule for what the others do.
fn Search.replan_sections(edit self) {
  for at in 0..@section_count() { @consider(replanned(@tables, @best, at)) }
}

// Gives one section its best track for what the others do, which has to be safe enough.
fn replanned(tables: Tables, schedule: Schedule, at: Size) -> Schedule {
  cheapest_climb(tables, schedule, Ladder.of_section(tables, at))
    else panic("the top rung is safe enough")
}

// Raising one section gains nothing while another is as weak, and leaving a joint work costs a new
// setup. So some improvements only show when several sections move together.
fn Search.replan_jointly(edit self, members: [Size]) {
  @climb_jointly(Ladder.through(@tables, members, @best))
}

// Takes a group up a ladder together. If every year is open, that's one climb, whose works keep the
// gap. Otherwise it tries a staggered climb first, since sections that are open in different years
// may need works that are closer than the gap. The ladder may then have no safe climb at all.
fn Search.climb_jointly(edit self, ladder: Ladder) {
  if @tables.has_closed_years {
    (staggered, hasty) = staggered_climb(@tables, @best, ladder) else return
    @consider(staggered)

    // Unless some were replanned, that was at least as cheap as a climb that keeps the gap.
    if not hasty.is_empty() {
      @consider(cheapest_climb(@tables, @best, ladder) else return)
    }
  } else {
    @consider(cheapest_climb(@tables, @best, ladder) else panic("the top rung is safe enough"))
  }
}

// Returns a schedule in which different members' works may be closer than the gap. It climbs with
// no gap, and then replans the hasty members, which are those raised too often. It returns those
// too.
fn staggered_climb(tables: Tables, schedule: Schedule, ladder: Ladder) -> (Schedule, List<Size>)? {
  study = tables.study
  var climbed = try cheapest_climb(tables, schedule, ladder, :without_gap)
  hasty = ladder.members.filter(at => {
    most_steps = study.steps_to_cap(study.sections[at])
    not check_track(climbed[at], most_steps, study.min_years_between_raises)
  })

  for at in hasty { climbed = replanned(tables, climbed, at) }
  (climbed, hasty)
}

// After a joint climb that keeps the gap, one section may be waiting for another's turn. This lets
// the whole ring's sections go at different times. The hasty ones may only do better together, so
// they also get a joint climb.
fn Search.spread_works(edit self) {
  ring_ladder = Ladder.through(@tables, @whole_ring(), @best)
  (staggered, hasty) = staggered_climb(@tables, @best, ring_ladder) else return
  @consider_replanned(staggered)
  if hasty.size > 1 {
    hasty_ladder = Ladder.through(@tables, hasty, staggered)
    @consider_replanned(cheapest_climb(@tables, staggered, hasty_ladder) else return)
  }
}

// The strongest sections of a joint work may do better to wait together, and the weakest to go
// ahead together. So this cuts a year's work along its order of strength, and replans each side
// that has more than a pair.
fn Search.split_work(edit self, year: Size) {
  sections = @tables.sections
  var raised = @added_in(year)
  raised.sort_by(at => {
    sections[at].probability[steps_before(@best[at], year) - sections[at].decided[year]][year]
  })

  for left_out in 0..raised.size - 2 by raised.size / most_cuts + 1 {
    @replan_jointly(raised[..raised.size - left_out])
    @replan_jointly(raised[left_out..])
  }
}

// The sections that are free to join a work may only gain by it if they all do. Groups of two, or
// of all but one, are left to `polish`.
fn Search.join_work(edit self, year: Size) {
  if not @best.any(track => is_raised_in(track, year)) { return }
  open = @whole_ring().filter(at => @tables.sections[at].is_open[year])
  if 2 < open.size < @section_count() - 1 { @replan_jointly(open) }
}

// No section leaves a work while the others pay for its setup. So this bars them all from its year
// and the gap before it, and then from its year and the gap after it.
fn Search.move_work(edit self, year: Size) {
  gap = @tables.study.min_years_between_raises
  years_left = @tables.study.year_count() - 1 - year
  for (first, last) in [(year - min(gap, year), year), (year, year + min(gap, years_left))] {
    var moved = copy @best
    for at in @added_in(year) {
      ladder = Ladder.of_section(@tables, at)
      moved = cheapest_climb(@tables, moved, ladder, :outside(first, last)) else continue
    }

    @consider_replanned(moved)
  }
}

// No ladder takes sections a step up or down together if they reach their heights in different
// years. So this bars each from the height that it has after a work, and from one next to it, and
// then lets each replan freely.
fn Search.resize_work(edit self, year: Size) {
  if @added_in(year).is_empty() { return }
  for side in [-1, 1] {
    var resized = copy @best
    for at, section in @tables.sections {
      added = section.added(@best[at], year)
      ladder = Ladder.skipping(@tables, at, [added, added + side])
      resized = cheapest_climb(@tables, resized, ladder) else continue
    }

    @consider_replanned(resized)
  }
}

// Lets each section in turn adapt to a forced change, and then considers the result.
fn Search.consider_replanned(edit self, take proposal: Schedule) {
  for at in 0..@section_count() { proposal = replanned(@tables, proposal, at) }
  @consider(proposal)
}
