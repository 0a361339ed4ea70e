// A slow, plain model of the problem, which calls none of the program's code.
import ./study { Section, Study }

pub fn model_probability(study: Study, section: Section, steps: Int, year: Int) -> F64 {
  height = F64(section.height_cm + steps * study.step_cm) - study.sea_rise_cm_per_year * F64(year)
  points = section.failure_curve
  var at = 0
  while at + 2 < points.size and F64(points[at + 1].height_cm) < height { at += 1 }
  share =
    (height - F64(points[at].height_cm)) / F64(points[at + 1].height_cm - points[at].height_cm)
  logarithm = (1.0 - share) * points[at].probability.ln() + share * points[at + 1].probability.ln()
  min(logarithm.exp(), 1.0)
}

// Returns the first of the sections that are likeliest to fail in a year, and its probability.
pub fn model_weakest(study: Study, schedule: [List<Size>], year: Int) -> (Int, F64) {
  var weakest = (0, -1.0)
  for at, section in study.sections {
    probability = model_probability(study, section, schedule[at][year], year)
    if probability > weakest.1 { weakest = (at, probability) }
  }

  weakest
}

pub fn model_exceeds(probability: F64, limit: F64) -> Bool { probability / limit - 1.0 > 1e-12 }

// Returns the calendar years that the yearly table has rows for, with `--every interval`.
pub fn model_shown_years(study: Study, schedule: [List<Size>], interval: Int) -> List<Int> {
  (first, last) = (Int(study.first_year), Int(study.last_year))
  var years = Set.of([first, last])
  for multiple in 0..=last / interval { years.add(multiple * interval) }
  for track in schedule {
    for year, steps in track {
      if steps > 0 and track.find(steps) == year { years.extend([first + year - 1, first + year]) }
    }
  }

  for year in first..=last {
    (_, probability) = model_weakest(study, schedule, year - first)
    if model_exceeds(probability, study.max_flood_probability) { years.add(year) }
  }

  years.keys().filter(year => first <= year <= last).sorted()
}

// Returns the most steps that a section can have in a year: all that later decided raises leave, if
// it has had any chance of a new raise, and otherwise just what was decided.
pub fn model_most_steps(study: Study, section: Section, year: Int) -> Int {
  (now, gap) = (study.first_year + year, max(study.min_years_between_raises, 1))
  var built_cm = 0, coming_cm = 0
  for raise in section.decided_raises {
    if raise.year <= now { built_cm += raise.raise_cm } else { coming_cm += raise.raise_cm }
  }

  for chance in max(study.first_year, study.first_open_year)..=now {
    if section.last_raised_year is some(last) and chance - last < gap { continue }
    if section.decided_raises.any(raise => (raise.year - chance).abs() < gap) { continue }
    return (section.max_height_cm - section.height_cm - coming_cm) / study.step_cm
  }

  built_cm / study.step_cm
}

// Returns a year's expected damage. It's infinite if the ring is riskier than both the limit and
// the ring with every section as high as it can be.
fn model_damage(study: Study, steps: [Int], year: Int) -> F64 {
  var risk = 0.0, lowest_risk = 0.0
  for at, section in study.sections {
    most_steps = model_most_steps(study, section, year)
    risk = max(risk, model_probability(study, section, steps[at], year))
    lowest_risk = max(lowest_risk, model_probability(study, section, most_steps, year))
  }

  if model_exceeds(risk, study.max_flood_probability) and model_exceeds(risk, lowest_risk) {
    return F64.infinity()
  }

  risk * study.flood_damage * (1.0 + study.economic_growth_percent / 100.0).powi(year)
}

// Returns the cost of one raise, without the setup cost.
pub fn model_raise(study: Study, section: Section, from: Int, to: Int) -> F64 {
  factor = (1.0 + section.cost_growth_percent_per_cm / 100.0).powi(to * study.step_cm)
  (section.fixed_cost + section.cost_per_cm * F64((to - from) * study.step_cm)) * factor
}

// Returns the cost of a year's works, which is infinite if a section is lowered.
fn model_works(study: Study, from: [Int], to: [Int]) -> F64 {
  var total: F64 = if from == to { 0.0 } else { study.setup_cost }
  for at, section in study.sections {
    if to[at] < from[at] { return F64.infinity() }
    if to[at] > from[at] { total += model_raise(study, section, from[at], to[at]) }
  }

  total
}

// Returns construction plus expected damage, discounted.
pub fn model_cost(study: Study, schedule: [List<Size>]) -> F64 {
  var total = 0.0, before = List.filled(schedule.size, 0)
  for year in 0..=study.last_year - study.first_year {
    steps: List<Int> = schedule.map(track => track[year])
    cost = model_works(study, before, steps) + model_damage(study, steps, year)
    total += cost / (1.0 + study.discount_rate_percent / 100.0).powi(year)
    before = steps
  }

  total
}

// Returns the steps of a section's decided raise in a year, or 0 if it has none.
pub fn model_decided(study: Study, section: Section, year: Int) -> Int {
  raise = section.decided_raises.first_where(raise => raise.year == study.first_year + year)
  (raise?.raise_cm else 0) / study.step_cm
}

// Lists the section and the year of each chosen raise that could be a step smaller, with the other
// raises the same size, and neither the total nor any year's risk higher.
pub fn model_needless(study: Study, schedule: [List<Size>]) -> List<(Int, Int)> {
  var needless = List<(Int, Int)>()
  for at, track in schedule {
    for year, steps in track {
      if steps == 0 or track.find(steps) != year { continue }
      if model_decided(study, study.sections[at], year) > 0 { continue }
      var lower = copy schedule
      for later in year..track.size { lower[at][later] -= 1 }
      is_riskier = List.filled_by(track.size, other => other).any(other => {
        model_exceeds(model_weakest(study, lower, other).1, model_weakest(study, schedule, other).1)
      })

      is_dearer = model_exceeds(model_cost(study, lower), model_cost(study, schedule))
      if not is_riskier and not is_dearer { needless.push((at, year)) }
    }
  }

  needless
}

// Says whether a section may rise by this many steps in a year, where 0 is no raise. The cap and
// the gap between the study's own raises are left to the caller.
pub fn model_may_rise(study: Study, section: Section, year: Int, steps: Int) -> Bool {
  decided = model_decided(study, section, year)
  if decided > 0 or study.first_year + year < study.first_open_year { return steps == decided }
  last = section.last_raised_year else return true
  steps == 0 or study.first_year + year - last >= study.min_years_between_raises
}

fn model_respects(study: Study, section: Section, track: [Size]) -> Bool {
  for year, steps in track {
    before = if year == 0 { 0 } else { track[year - 1] }
    if not model_may_rise(study, section, year, steps - before) { return false }
  }

  true
}

// Lists every way to raise one section within the rules.
pub fn every_track(study: Study, section: Section) -> List<List<Size>> {
  every_blank_track(study, section).filter(track => model_respects(study, section, track))
}

// Lists the ways that there would be with no past or decided raises, and every year open.
pub fn every_blank_track(study: Study, section: Section) -> List<List<Size>> {
  years = study.last_year - study.first_year + 1
  most_steps = (section.max_height_cm - section.height_cm) / study.step_cm
  var tracks = List<List<Size>>(), open: List<(List<Size>, Int)> = [(List.filled(years, 0), 0)]
  while open.pop() is some((track, first_free_year)) {
    for year in first_free_year..years {
      for steps in track[years - 1] + 1..=most_steps {
        raised: List<Size> =
          List.filled_by(years, other => if other < year { track[other] } else { steps })
        open.push((raised, year + max(study.min_years_between_raises, 1)))
      }
    }

    tracks.push(track)
  }

  tracks
}

// Returns the least cost of any schedule, by trying them all.
pub fn least_cost(study: Study) -> F64 {
  choices = study.sections.map(section => every_track(study, section))
  var combinations = 1, least = F64.infinity()
  for tracks in choices { combinations *= tracks.size }
  for combination in 0..combinations {
    var schedule = List<List<Size>>(), rest = combination
    for tracks in choices {
      schedule.push(tracks[rest % tracks.size])
      rest /= tracks.size
    }

    least = min(least, model_cost(study, schedule))
  }

  least
}

// Returns the least cost when raises needn't be years apart, by dynamic programming over every
// combination of heights. That reaches much longer studies than `least_cost` does, if they have
// nothing decided.
pub fn least_cost_without_gap(study: Study) -> F64 {
  var states: List<List<Int>> = [[]]
  for section in study.sections {
    most_steps = (section.max_height_cm - section.height_cm) / study.step_cm
    states = states.flat_map(state => List.filled_by(most_steps + 1, steps => state + [steps]))
  }

  moves = states.map(from => states.map(to => model_works(study, from, to)))
  var ahead = List.filled(states.size, 0.0)
  for year in reverse 0..=study.last_year - study.first_year {
    for at, state in states {
      ahead[at] =
        model_damage(study, state, year) + ahead[at] / (1.0 + study.discount_rate_percent / 100.0)
    }

    ahead = moves.map(costs => {
      var least = F64.infinity()
      for to, cost in costs { least = min(least, cost + ahead[to]) }
      least
    })
  }

  ahead[0]
}

// Returns the least cost under any minimum gap, by dynamic programming over every combination of
// heights and waits. A state is a number with a digit for each section, `steps * waits + wait`,
// where `wait` is the years until the section may be raised.
pub fn least_cost_with_gap(study: Study) -> F64 {
  gap = max(study.min_years_between_raises, 1)
  waits = gap + 1

  // For each state, `height_of` has its place in `heights`, and `year_later` what it turns into.
  var heights: List<List<Int>> = [[]], height_of: List<Int> = [0], year_later: List<Int> = [0]
  for section in study.sections {
    levels = level_count(study, section)
    digits = levels * waits
    heights = heights.flat_map(others => List.filled_by(levels, steps => others + [steps]))
    height_of = height_of.flat_map(others => {
      List.filled_by(digits, digit => others * levels + digit / waits)
    })

    year_later = year_later.flat_map(others => {
      List.filled_by(digits, digit => others * digits + digit - min(digit % waits, 1))
    })
  }

  discount = 1.0 / (1.0 + study.discount_rate_percent / 100.0)
  var ahead = List.filled(year_later.size, 0.0)
  for year in reverse 0..=study.last_year - study.first_year {
    damage = heights.map(steps => model_damage(study, steps, year))
    resting = List.filled_by(ahead.size, state => {
      damage[height_of[state]] + ahead[year_later[state]] * discount
    })

    building = with_best_raises(study, year, gap, resting)
    may_rest = study.sections.all(section => model_may_rise(study, section, year, 0))
    for state, cost in resting {
      ahead[state] = study.setup_cost + building[state]
      if may_rest { ahead[state] = min(ahead[state], cost) }
    }
  }

  ahead[0]
}

fn level_count(study: Study, section: Section) -> Int {
  (section.max_height_cm - section.height_cm) / study.step_cm + 1
}

// Takes each state's cost after a year's works, and returns its least cost before them, without the
// setup. Each section in turn gets its chance of a raise, which covers every combination.
fn with_best_raises(study: Study, year: Int, gap: Int, after_works: [F64]) -> List<F64> {
  waits = gap + 1
  var costs = copy after_works, place = after_works.size
  for section in study.sections {
    levels = level_count(study, section)
    block = place
    place /= levels * waits
    for from in 0..levels {
      if not model_may_rise(study, section, year, 0) {
        for first in from * waits * place..costs.size by block {
          costs[first..first + waits * place].fill(F64.infinity())
        }
      }

      for to in from + 1..levels {
        if not model_may_rise(study, section, year, to - from) { continue }
        cost = model_raise(study, section, from, to)
        jump = ((to - from) * waits + gap) * place

        // These are the states in which this section stands at `from`, and needn't wait.
        for higher_digits in 0..costs.size / block {
          first = higher_digits * block + from * waits * place
          for state in first..first + place {
            costs[state] = min(costs[state], cost + costs[state + jump])
          }
        }
      }
    }
  }

  costs
}
