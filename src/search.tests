import ./model { every_track, least_cost, model_cost }
import ./risk { is_acceptable }
import ./samples { is_about, random_study }

test "a ring of one section gets the cheapest schedule that there is" (seed: u32) {
  study = random_study(seed, 1, 7, 4)
  expect is_about(model_cost(study, best_schedule(study)), least_cost(study))
}

test "no section could do better by changing only its own schedule" (seed: u32) {
  study = random_study(seed, 3, 5, 3)
  best = best_schedule(study)
  cost = model_cost(study, best)
  expect cost.is_finite()
  for at, section in study.sections {
    for track in every_track(study, section) {
      var changed = copy best
      changed[at] = track
      expect model_cost(study, changed) >= cost * (1.0 - 1e-9)
    }
  }
}

test "the schedule is acceptable if any schedule is" (seed: u32) {
  study = random_study(seed, 2, 4, 2)
  is_possible = every_track(study, study.sections[0]).any(north => {
    every_track(study, study.sections[1]).any(south => is_acceptable(study, [north, south]))
  })

  expect is_acceptable(study, best_schedule(study)) == is_possible
}
