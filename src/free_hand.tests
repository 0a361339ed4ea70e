import ./model { model_cost }
import ./samples {
  is_about, random_gap_study, random_study, sample_section, sample_study, with_decisions,
}
import ./study { DecidedRaise }

test "past raises, and a first open year that has come, leave a free hand" {
  north = Section { ..sample_section("North"), last_raised_year: 2029 }
  study = Study { ..sample_study(), first_open_year: each(0, 2030), sections: [north] }
  idle: Schedule = [[0, 0, 0, 0, 0, 0]]
  expect free_hand_outcome(study, idle) is none
  expect free_hand_outcome(Study { ..study, first_open_year: 2031 }, idle) is not none
}

test "a free hand gives the total and the verdict of the study with only its past raises" (
  seed: u32,
) {
  var free = random_study(seed, 3, 8, 4)
  study = with_decisions(free, seed)
  for at, section in study.sections {
    free.sections[at].last_raised_year = section.last_raised_year
  }

  (own, best) = (best_schedule(study), best_schedule(free))
  found = free_hand_outcome(study, own) else {
    expect study == free
    return
  }

  var total = model_cost(free, best)
  if is_acceptable(study, own) { total = min(total, model_cost(study, own)) }
  expect is_about(found.total, total) and found.is_acceptable == is_acceptable(free, best)
}

// The search is known to miss on this ring, and the decided raise leads it to a cheaper schedule.
test "an acceptable schedule that beats the search with a free hand gives its own total" {
  free = random_gap_study(156, 3, 50, 4, 15)
  var study = copy free
  study.sections[1].decided_raises.push(DecidedRaise { year: 2067, raise_cm: 20 })
  own = best_schedule(study)
  expect model_cost(study, own) < model_cost(free, best_schedule(free)) - 0.1

  found = free_hand_outcome(study, own) else panic("a raise is decided")
  expect found.is_acceptable and is_about(found.total, model_cost(study, own))
}
