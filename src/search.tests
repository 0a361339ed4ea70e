import ./model {
  every_track, least_cost, least_cost_with_gap, least_cost_without_gap, model_cost, model_needless,
}
import ./risk { is_acceptable, yearly_risks }
import ./samples {
  is_about, decided_in_different_years, random_gap_study, random_study, cheap_beside_dear,
  sample_section, sample_study, with_decisions, with_ties,
}
import ./study { Section }

fn long_study(seed: u32, section_count: Size, most_steps: Size) -> Study {
  Study { ..random_study(seed, section_count, 20, most_steps), min_years_between_raises: 1 }
}

// Cuts each section into equal parts, which share its costs. That leaves the least cost as it was,
// since nothing is lost if all of a section's parts follow the cheapest of their tracks.
fn cut_up(study: Study, parts: Size) -> Study {
  sections = study.sections.flat_map(section => List.filled_by(parts, part => Section {
    ..section,
    name: "{section.name}, part {part}",
    cost_per_cm: section.cost_per_cm / F64(parts),
    fixed_cost: section.fixed_cost / F64(parts),
  }))

  Study { ..study, sections }
}

fn percent_over(cost: F64, least: F64) -> F64 { ((cost / least - 1.0) * 100.0).round_to(6) }

// Returns how much dearer the search's schedule is than the cheapest, to a millionth of a percent.
fn percent_over_least(study: Study) -> F64 {
  percent_over(model_cost(study, best_schedule(study)), least_cost_with_gap(study))
}

fn percent_over_least_in_parts(study: Study, parts: Size) -> F64 {
  ring = cut_up(study, parts)
  percent_over(model_cost(ring, best_schedule(ring)), least_cost_with_gap(study))
}

// Says whether the search's schedule costs more than one could with no gap.
fn gap_binds(study: Study) -> Bool {
  no_gap = Study { ..study, min_years_between_raises: 0 }
  not is_about(model_cost(study, best_schedule(study)), least_cost_with_gap(no_gap))
}

fn is_any_pair_acceptable(study: Study) -> Bool {
  every_track(study, study.sections[0]).any(north => {
    every_track(study, study.sections[1]).any(south => is_acceptable(study, [north, south]))
  })
}

// --- What holds for any study

test "a ring of one section gets the cheapest schedule that there is" (seed: u32) {
  blank = random_study(seed, 1, 7, 4)
  for study in [blank, with_decisions(blank, seed)] {
    expect is_about(model_cost(study, best_schedule(study)), least_cost(study))
  }
}

test "under a long gap, a ring of one section gets the cheapest schedule" (seed: u32) {
  blank = random_gap_study(seed, 1, 120, 12, 5 + Int(seed) % 60)
  decided = with_decisions(random_gap_study(seed, 1, 120, 12, 5 + Int(seed) % 40), seed)
  for study in [blank, decided] { expect percent_over_least(study) == 0.0 }
}

test "each section keeps the rules, and couldn't do better alone" (seed: u32) {
  for study in [random_study(seed, 3, 5, 3), with_decisions(random_study(seed, 4, 7, 3), seed)] {
    best = best_schedule(study)
    cost = model_cost(study, best)
    expect cost.is_finite()
    for at, section in study.sections {
      tracks = every_track(study, section)
      expect tracks.has(best[at])
      for track in tracks {
        var changed = copy best
        changed[at] = track
        expect model_cost(study, changed) >= cost * (1.0 - 1e-9)
      }
    }
  }
}

test "the schedule is acceptable if any schedule is" (seed: u32) {
  for study in [random_study(seed, 2, 4, 2), with_decisions(random_study(seed, 2, 5, 3), seed)] {
    expect is_acceptable(study, best_schedule(study)) == is_any_pair_acceptable(study)
  }
}

test "the strictest limit that any schedule can keep is kept" (seed: u32) {
  ring = random_study(seed, 2, 4, 2)
  at_caps: Schedule = ring.sections.map(section => List.filled(4, ring.steps_to_cap(section)))
  worst = yearly_risks(ring, at_caps).max_by(risk => risk.probability) else panic("no years")
  strictest = Study { ..ring, max_flood_probability: worst.probability }
  expect is_acceptable(strictest, best_schedule(strictest))

  in_margin = Study { ..ring, max_flood_probability: worst.probability * (1.0 - 0.999e-12) }
  expect is_acceptable(in_margin, best_schedule(in_margin))

  too_strict = Study { ..ring, max_flood_probability: worst.probability * (1.0 - 1.001e-12) }
  expect not is_any_pair_acceptable(too_strict)
}

test "no raise that the search chooses has a needless step" (seed: u32) {
  blank = random_study(seed, 3, 10, 8)
  for ring in [blank, with_decisions(blank, seed)] {
    for study in [ring, with_ties(ring, seed)] {
      expect model_needless(study, best_schedule(study)) == []
    }
  }
}

test "a first open year or a past raise that's early enough changes nothing" (seed: u32) {
  blank = random_study(seed, 4, 12, 5)
  sections = blank.sections.map(section => Section { ..section, last_raised_year: 2027 })
  expect best_schedule(Study { ..blank, first_open_year: 2030, sections }) == best_schedule(blank)
}

// --- The exact solvers that the search is measured against

test "the exact solver for long gaps agrees with the two plainer ones" (seed: u32) {
  for ring in [
    random_study(seed, 1, 9, 3),
    random_study(seed, 2, 5, 2),
    random_study(seed, 3, 3, 2),
  ] {
    study = Study { ..ring, min_years_between_raises: Int(seed) % (ring.year_count() + 1) }
    expect is_about(least_cost_with_gap(study), least_cost(study))
  }

  no_gap = long_study(seed, 3, 3)
  expect is_about(least_cost_with_gap(no_gap), least_cost_without_gap(no_gap))
}

test "the exact solver agrees with trying every schedule when raises are decided" (seed: u32) {
  for ring in [random_study(seed, 1, 9, 4), random_study(seed, 2, 5, 3)] {
    study = with_decisions(ring, seed)
    least = least_cost(study)
    expect least.is_finite() and is_about(least_cost_with_gap(study), least)
  }
}

test "cutting sections into parts doesn't change the least cost" (seed: u32) {
  study = random_study(seed, 2, 6, 2)
  expect is_about(least_cost_with_gap(cut_up(study, 2)), least_cost_with_gap(study))
}

// --- Runs of rings that get the cheapest schedule
// The search isn't sure to find it, so every test from here on has fixed studies.

test "these small rings get the cheapest schedule that there is" {
  for seed in 0..40 {
    for study in [random_study(u32(seed), 2, 5, 3), random_study(u32(seed), 3, 4, 2)] {
      expect is_about(model_cost(study, best_schedule(study)), least_cost(study))
    }
  }
}

test "these small rings with decided raises get the cheapest schedule" {
  for seed in u32(0)..100 {
    for ring in [random_study(seed, 2, 8, 5), random_study(seed, 3, 10, 5)] {
      expect percent_over_least(with_decisions(ring, seed)) == 0.0
    }
  }
}

// Seed 25 with three sections is one that needs joint works by a pair.
test "these rings get the cheapest schedule for twenty years" {
  for seed in u32(0)..30 {
    for study in [long_study(seed, 2, 12), long_study(seed, 3, 6), long_study(seed, 4, 3)] {
      expect is_about(model_cost(study, best_schedule(study)), least_cost_without_gap(study))
    }
  }
}

test "under a long gap that mostly binds, these rings of two get the cheapest schedule" {
  set_time_limit(120s)
  (years, steps, gap) = each((60, 6, 15), (80, 8, 20), (120, 12, 30))
  studies = List.filled_by(30, seed => random_gap_study(u32(seed), 2, years, steps, gap))
  for study in studies { expect percent_over_least(study) == 0.0 }
  expect studies.count(gap_binds) > studies.size / 2
}

test "under a long gap that mostly binds, these rings of three get the cheapest schedule" {
  set_time_limit(120s)
  var studies = List.filled_by(16, seed => random_gap_study(u32(seed), 3, 50, 4, 15))
  studies += List.filled_by(3, seed => random_gap_study(u32(seed), 3, 80, 5, 20))
  for study in studies { expect percent_over_least(study) == 0.0 }
  expect studies.count(gap_binds) > studies.size / 2
}

test "these rings of eight get the cheapest schedule" {
  set_time_limit(120s)
  for seed in u32(0)..100 {
    expect percent_over_least_in_parts(random_gap_study(seed, 2, 60, 6, 15), 4) == 0.0
  }
}

test "these rings of 15 to 32 get the cheapest schedule" {
  set_time_limit(120s)
  expect percent_over_least_in_parts(random_gap_study(50, 3, 40, 3, 15), 5) == 0.0
  expect percent_over_least_in_parts(random_gap_study(43, 2, 80, 8, 30), 8) == 0.0
  expect percent_over_least_in_parts(random_gap_study(0, 2, 80, 8, 30), 16) == 0.0
}

test "these rings of a cheap section and a dear one get the cheapest schedule" {
  set_time_limit(120s)
  for seed in u32(0)..100 { expect percent_over_least(cheap_beside_dear(seed)) == 0.0 }
}

test "these rings of a cheap section and a dear one, cut into parts, get the cheapest schedule" {
  set_time_limit(120s)
  for seed in u32(0)..50 {
    expect percent_over_least_in_parts(cheap_beside_dear(seed), 4) == 0.0
  }
}

test "these rings with raises decided in different years get the cheapest schedule" {
  set_time_limit(120s)
  for seed in u32(0)..500 {
    expect percent_over_least(decided_in_different_years(seed, 2, 10)) == 0.0
  }

  for seed in u32(0)..100 {
    expect percent_over_least(decided_in_different_years(seed, 3, 20)) == 0.0
  }
}

// --- Rings that try one move or stage

// Without joint works of all but one section, the search misses the second ring by 0.13%. Its other
// moves can find the first's schedule.
test "these rings get the cheapest schedule, once all but one section replan together" {
  study = long_study(each(2599, 2969), 4, 4)
  expect percent_over_least(study) == 0.0
}

// The strong sections keep the limit until 2036, and waiting saves each of them 13.96. It takes all
// three savings to outweigh a second setup and the added risk.
test "three sections leave a joint work together, though it pays for no one or two of them" {
  weak = ["A", "B", "C"].map(name => Section { ..sample_section(name), height_cm: 450 })
  strong = ["D", "E", "F"].map(name => Section { ..sample_section(name), height_cm: 505 })
  study = Study {
    ..sample_study(),
    last_year: 2039,
    sea_rise_cm_per_year: 1.0,
    discount_rate_percent: 5.0,
    flood_damage: 4000.0,
    min_years_between_raises: 10,
    sections: weak + strong,
  }

  now: List<Size> = [2, 2, 2, 2, 2, 2, 2, 2, 2, 2]
  later: List<Size> = [0, 0, 0, 0, 0, 0, 1, 1, 1, 1]
  expect best_schedule(study) == [now, now, now, later, later, later]
}

// North has to be raised in 2030, and South can't be until 2031, when it has to be.
test "the limit is kept by works in neighboring years, if no joint work can keep it" {
  north = Section { ..sample_section("North"), height_cm: 490 }
  south = Section { ..sample_section("South"), last_raised_year: 2028 }
  study = Study { ..sample_study(), sea_rise_cm_per_year: 1.0, sections: [north, south] }
  expect best_schedule(study) == [[1, 1, 1, 1, 1, 1], [0, 1, 1, 1, 1, 1]]
}

// If `climb_jointly` never staggers, the search misses the first ring by 1.3%. The moves of `shake`
// can find the other two's schedules.
test "these rings with decided raises get the cheapest schedule, once works may be staggered" {
  expect percent_over_least(with_decisions(random_study(3017, 3, 10, 5), 3017)) == 0.0
  expect percent_over_least(with_decisions(random_study(328, 3, 10, 5), 328)) == 0.0
  expect percent_over_least(with_decisions(random_gap_study(147, 3, 50, 4, 15), 147)) == 0.0
}

// If `resize_work` never runs, the search misses the first ring by 1.3% and the second by 2.0%. The
// other moves of `shake` can find the third's schedule.
test "these rings with decided raises get the cheapest schedule, once a work is resized" {
  seed: u32 = each(133, 3673, 4628)
  expect percent_over_least(with_decisions(random_study(seed, 2, 8, 5), seed)) == 0.0
}

test "these rings need shaking to get the cheapest schedule" {
  set_time_limit(120s)
  expect percent_over_least(random_gap_study(12, 3, 80, 5, 20)) == 0.0
  expect percent_over_least(random_gap_study(1810, 3, 25, 5, 0)) == 0.0
  expect percent_over_least(random_gap_study(277, 2, 80, 8, 20)) == 0.0
}

test "in these rings, several sections have to join a decided work together" {
  expect percent_over_least_in_parts(decided_in_different_years(each(29, 74, 81, 182), 2, 10), 4)
    == 0.0
}

// --- Known misses

// Each of these is the worst miss of a row in README.md's tables. A better search may do better on
// them, but it can't beat the cheapest schedule.
test "the rings on which the search is known to miss the cheapest schedule get no worse" {
  set_time_limit(120s)
  (study, parts, worst_percent) = each(
    (random_gap_study(156, 3, 50, 4, 15), 1, 0.301),
    (random_gap_study(85, 2, 80, 8, 30), 8, 4.862),
    (with_decisions(random_gap_study(132, 2, 80, 8, 20), 132), 1, 7.122),
    (with_decisions(random_gap_study(29, 2, 80, 8, 30), 29, years: 20), 8, 1.093),
    (decided_in_different_years(4381, 2, 10), 1, 1.924),
    (decided_in_different_years(21, 2, 10), 4, 2.321),
    (cheap_beside_dear(7915), 1, 0.944),
  )

  expect 0.0 <= percent_over_least_in_parts(study, parts) <= worst_percent
}
