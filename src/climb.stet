// The dynamic program. It finds the cheapest way for a group of sections to climb a ladder, while
// the other sections keep their schedules.
import ./ladder { Ladder }
import ./schedule { Schedule, Track, is_raised_in }
import ./tables { Tables }

// When a group may go up its ladder. With any of these, a section is only raised in its open years.
pub type Timing =
  | with_gap                          // Its works are at least the minimum gap apart.
  | outside(first: Size, last: Size)  // They are, and none is from `first` through `last`.
  | without_gap                       // They needn't be, so a section may be raised too often.

// What the sections outside the group contribute in each year.
data Surroundings {
  probability: List<F64>,
  setup: List<F64>,  // discounted, and 0 in a year when their works or decided ones pay for it
}

// What's known about one rung, for each year. The costs run from that year to the end of the study.
data Outlook {
  after_works: List<F64>,  // the least cost, if works have just reached this rung
  builds: List<Bool>,      // whether it's cheapest to go higher now, if works are allowed
}

// Returns the schedule with the members' tracks replaced by their cheapest climb, or none if every
// climb has a year that's riskier than allowed.
pub fn cheapest_climb(
  tables: Tables,
  schedule: Schedule,
  ladder: Ladder,
  timing: Timing = :with_gap,
) -> Schedule? {
  years = tables.study.year_count()
  gap = if timing is :without_gap { 1 } else { tables.study.min_years_between_raises }
  around = surroundings(tables, schedule, ladder.members)
  bounds = stretch_bounds(tables, ladder.members)

  // A rung's outlook depends only on the higher rungs, so work down from the top.
  var outlooks = List.filled(ladder.rungs.size, Outlook { after_works: [], builds: [] })
  var least_cost = F64.infinity()
  for rung in reverse 0..ladder.rungs.size {
    var building = List.filled(years, F64.infinity())
    for stretch in 1..bounds.size {
      (start, end) = (bounds[stretch - 1], bounds[stretch])
      for above, cost in move_costs(tables, ladder, rung, start) {
        afterward = outlooks[rung + 1 + above].after_works[start..end]
        keep_cheaper(edit building[start..end], cost, tables.discount[start..end], afterward)
      }
    }

    for year, setup in around.setup { building[year] += setup }

    // A barred year costs infinity to build in, so the climb never chooses it.
    if timing is :outside(first, last) { building[first..last + 1].fill(F64.infinity()) }

    var standing = rung_damage(tables, ladder, rung, around)
    add_decided_costs(edit standing, tables, ladder, rung)
    (outlook, from_start) = outlook_of(tables, standing, building, gap)
    outlooks[rung] = outlook
    least_cost = from_start
  }

  if not least_cost.is_finite() { return none }
  path = best_path(tables, ladder, outlooks, gap)
  var climbed = copy schedule
  for member, at in ladder.members {
    for year, decided in tables.sections[at].decided {
      climbed[at][year] = decided + ladder.rungs[path[year]][member]
    }
  }

  climbed
}

// Divides the years into stretches in which no member opens or closes. A move costs the same all
// through a stretch, since a section is closed in the year of a decided raise.
fn stretch_bounds(tables: Tables, members: [Size]) -> List<Size> {
  var bounds: List<Size> = [0, tables.study.year_count()]
  for at in members { bounds.extend(tables.sections[at].turns) }
  bounds.sort()
  bounds.dedup()
  bounds
}

fn surroundings(tables: Tables, schedule: Schedule, members: [Size]) -> Surroundings {
  var probability = List.filled(tables.study.year_count(), 0.0)
  var setup = tables.discount.map(discount => tables.study.setup_cost * discount)
  for at, track in schedule {
    for raise in tables.study.sections[at].decided_raises {
      setup[raise.year - tables.study.first_year] = 0.0
    }

    if members.has(at) { continue }
    section = tables.sections[at]
    for year in 0..track.size {
      probability[year] =
        max(probability[year], section.probability[section.added(track, year)][year])
      if is_raised_in(track, year) { setup[year] = 0.0 }
    }
  }

  Surroundings { probability, setup }
}

// Returns the cost of the raises from a rung to each higher one, without the setup cost and before
// discounting. It stops short of the first that would raise a section that's closed in `year`.
fn move_costs(tables: Tables, ladder: Ladder, from: Size, year: Size) -> List<F64> {
  higher = ladder.rungs[from + 1..]
  var totals = List.filled(higher.size, 0.0)
  for member, at in ladder.members {
    before = ladder.rungs[from][member]
    if not tables.sections[at].is_open[year] {
      totals.truncate(higher.partition_point(rung => rung[member] == before))
      continue
    }

    // Most rungs leave this member as it was on the one below.
    var after = before, cost = 0.0
    for above in 0..totals.size {
      if higher[above][member] != after {
        after = higher[above][member]
        cost = tables.raise_cost(at, after - before, after, year)
      }

      totals[above] += cost
    }
  }

  totals
}

// For each year, tries one more move, which costs `cost` and then `afterward`.
simd fn keep_cheaper(edit least: [F64], cost: F64, discount: [F64], afterward: [F64]) {
  require discount.size == least.size, afterward.size == least.size

  for year in 0..least.size {
    total = cost * discount[year] + afterward[year]
    least[year] = if total < least[year] { total } else { least[year] }
  }
}

// Returns each year's expected damage while the group stands on a rung.
fn rung_damage(tables: Tables, ladder: Ladder, rung: Size, around: Surroundings) -> List<F64> {
  var ring = copy around.probability
  for member, at in ladder.members {
    for year, probability in tables.sections[at].probability[ladder.rungs[rung][member]] {
      // This is quicker than `max`, which has to allow for a NaN.
      ring[year] = if probability > ring[year] { probability } else { ring[year] }
    }
  }

  // Each probability turns into its damage in place, since a second list slows the search.
  for year in 0..ring.size { ring[year] = tables.damage(year, ring[year]) }
  ring
}

// A decided raise is built on any rung, but it costs more on a higher one.
fn add_decided_costs(edit yearly: [F64], tables: Tables, ladder: Ladder, rung: Size) {
  study = tables.study
  for member, at in ladder.members {
    for raise in study.sections[at].decided_raises {
      year = raise.year - study.first_year
      cost = tables.raise_cost(at, raise.raise_cm / study.step_cm, ladder.rungs[rung][member], year)
      yearly[year] += cost * tables.discount[year]
    }
  }
}

// Returns the first year in which works may follow those of `year`, or else the end of the study.
fn next_chance(tables: Tables, year: Size, gap: Int) -> Size {
  year + min(max(gap, 1), tables.study.year_count() - year)
}

// Chooses between waiting and building in each year, from the last one back. It also returns the
// least cost of the whole study from this rung. In a tie, it waits.
fn outlook_of(tables: Tables, standing: [F64], building: [F64], gap: Int) -> (Outlook, F64) {
  years = standing.size
  var when_free = List.filled(years + 1, 0.0)
  var outlook = Outlook { after_works: List.filled(years, 0.0), builds: List.filled(years, false) }
  for year in reverse 0..years {
    waiting = standing[year] + when_free[year + 1]
    outlook.builds[year] = building[year] < waiting
    when_free[year] = min(building[year], waiting)

    free_year = next_chance(tables, year, gap)
    var total = when_free[free_year]
    for yearly in standing[year..free_year] { total += yearly }
    outlook.after_works[year] = total
  }

  (outlook, when_free[0])
}

// Follows the cheapest choices forward, and returns the rung for each year.
fn best_path(tables: Tables, ladder: Ladder, outlooks: [Outlook], gap: Int) -> Track {
  var path: Track = [], rung: Size = 0
  while path.size < tables.study.year_count() {
    year = path.size
    if not outlooks[rung].builds[year] {
      path.push(rung)
      continue
    }

    costs = move_costs(tables, ladder, rung, year)
    totals = List.filled_by(costs.size, above => {
      costs[above] * tables.discount[year] + outlooks[rung + 1 + above].after_works[year]
    })

    rung += 1 + (totals.find_min_by(total => total) else panic("the top rung never builds"))
    path.grow_to(next_chance(tables, year, gap), rung)
  }

  path
}
