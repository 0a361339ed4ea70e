import ./model { every_track, least_cost, least_cost_with_gap, least_cost_without_gap, model_cost }
import ./risk { is_acceptable, yearly_risks }
import ./samples { is_about, random_gap_study, random_study }

test "a ring of one section gets the cheapest schedule that there is" (seed: u32) {
  study = random_study(seed, 1, 7, 4)
  expect is_about(model_cost(study, best_schedule(study)), least_cost(study))
}

test "no section could do better by changing only its own schedule" (seed: u32) {
  study = random_study(seed, 3, 5, 3)
  best = best_schedule(study)
  cost = model_cost(study, best)
  expect cost.is_finite()
  for at, section in study.sections {
    for track in every_track(study, section) {
      var changed = copy best
      changed[at] = track
      expect model_cost(study, changed) >= cost * (1.0 - 1e-9)
    }
  }
}

fn is_any_pair_acceptable(study: Study) -> Bool {
  every_track(study, study.sections[0]).any(north => {
    every_track(study, study.sections[1]).any(south => is_acceptable(study, [north, south]))
  })
}

test "the schedule is acceptable if any schedule is" (seed: u32) {
  study = random_study(seed, 2, 4, 2)
  expect is_acceptable(study, best_schedule(study)) == is_any_pair_acceptable(study)
}

test "the strictest limit that any schedule can keep is kept" (seed: u32) {
  ring = random_study(seed, 2, 4, 2)
  at_caps: Schedule = ring.sections.map(section => List.filled(4, ring.steps_to_cap(section)))
  worst = yearly_risks(ring, at_caps).max_by(risk => risk.probability) else panic("no years")
  strictest = Study { ..ring, max_flood_probability: worst.probability }
  expect is_acceptable(strictest, best_schedule(strictest))

  too_strict = Study { ..ring, max_flood_probability: worst.probability.nextafter(0.0) }
  expect not is_any_pair_acceptable(too_strict)
}

// The search isn't sure to find the cheapest schedule, so these two tests hold it to fixed studies.
test "these small rings get the cheapest schedule that there is" {
  for seed in 0..40 {
    for study in [random_study(u32(seed), 2, 5, 3), random_study(u32(seed), 3, 4, 2)] {
      expect is_about(model_cost(study, best_schedule(study)), least_cost(study))
    }
  }
}

fn long_study(seed: u32, section_count: Size, most_steps: Size) -> Study {
  Study { ..random_study(seed, section_count, 20, most_steps), min_years_between_raises: 1 }
}

// Seed 25 with three sections is one that needs joint works by a pair.
test "these rings get the cheapest schedule for twenty years" {
  for seed in u32(0)..30 {
    for study in [long_study(seed, 2, 12), long_study(seed, 3, 6), long_study(seed, 4, 3)] {
      expect is_about(model_cost(study, best_schedule(study)), least_cost_without_gap(study))
    }
  }
}

test "the exact solver for long gaps agrees with the two plainer ones" (seed: u32) {
  for ring in [
    random_study(seed, 1, 9, 3),
    random_study(seed, 2, 5, 2),
    random_study(seed, 3, 3, 2),
  ] {
    study = Study { ..ring, min_years_between_raises: Int(seed) % (ring.year_count() + 1) }
    expect is_about(least_cost_with_gap(study), least_cost(study))
  }

  no_gap = long_study(seed, 3, 3)
  expect is_about(least_cost_with_gap(no_gap), least_cost_without_gap(no_gap))
}
