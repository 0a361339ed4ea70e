import ./model { every_track, model_cost }
import ./samples { is_about, random_study, sample_section, sample_study }
import ./schedule { check_schedule }
import ./study { Section, Study }
import ./tables { starting_schedule }

fn climb_first_section(study: Study, schedule: Schedule) -> Schedule? {
  tables = Tables(study)
  cheapest_climb(tables, schedule, Ladder.of_section(tables, 0))
}

test "one section's climb is the cheapest of all its tracks" (seed: u32, pick: u16) {
  study = random_study(seed, 2, 6, 4)
  worth_trying = Tables(study).sections[1].worth_trying
  others = every_track(study, study.sections[1]).filter(track => track[5] <= worth_trying)
  other = others[Int(pick) % others.size]
  var least = F64.infinity()
  for track in every_track(study, study.sections[0]) {
    least = min(least, model_cost(study, [track, other]))
  }

  if climb_first_section(study, [List.filled(6, 0), other]) is some(climbed) {
    expect check_schedule(study, climbed) and climbed[1] == other
    expect least.is_finite() and is_about(model_cost(study, climbed), least)
  } else {
    expect least == F64.infinity()
  }
}

test "a raise that only the limit needs comes as late as it can" {
  study = Study {
    ..sample_study(),
    sea_rise_cm_per_year: 10.0,
    discount_rate_percent: 5.0,
    flood_damage: 0.0,
    max_flood_probability: 0.003,
    sections: [sample_section("North")],
  }

  expect climb_first_section(study, [[0, 0, 0, 0, 0, 0]]) == [[0, 0, 0, 1, 1, 1]]
}

test "a section moves its raise up to share another's setup" {
  study = Study {
    ..sample_study(),
    sea_rise_cm_per_year: 10.0,
    discount_rate_percent: 5.0,
    flood_damage: 0.0,
    max_flood_probability: 0.003,
  }

  south: Track = [0, 1, 1, 1, 1, 1]
  expect climb_first_section(study, [[0, 0, 0, 0, 0, 0], south]) == [south, south]
}

test "a minimum gap longer than the study leaves room for one raise" {
  study = Study {
    ..sample_study(),
    sea_rise_cm_per_year: 19.0,
    discount_rate_percent: 500.0,
    min_years_between_raises: Int.max_value(),
    sections: [sample_section("North")],
  }

  expect climb_first_section(study, [[0, 0, 0, 0, 0, 0]]) == [[0, 2, 2, 2, 2, 2]]
}

test "a group's climb can be built, and beats every other way up its ladder" (
  seed: u32,
  pick: u16,
) {
  study = random_study(seed, 3, 4, 2)
  tables = Tables(study)
  worth_trying = tables.sections[1].worth_trying
  others = every_track(study, study.sections[1]).filter(track => track[3] <= worth_trying)
  var schedule = starting_schedule(study)
  schedule[1] = others[Int(pick) % others.size]
  ladder = Ladder.through(tables, [2, 0], schedule)

  // The ways up a ladder are the tracks of a section that has a step for each rung.
  stand_in = Section {
    ..study.sections[0],
    height_cm: 0,
    max_height_cm: (ladder.rungs.size - 1) * 20,
  }

  var least = F64.infinity()
  for path in every_track(study, stand_in) {
    first: Track = path.map(rung => ladder.rungs[rung][1])
    third: Track = path.map(rung => ladder.rungs[rung][0])
    least = min(least, model_cost(study, [first, schedule[1], third]))
  }

  if cheapest_climb(tables, schedule, ladder) is some(climbed) {
    expect check_schedule(study, climbed)
    expect least.is_finite() and is_about(model_cost(study, climbed), least)
  } else {
    expect least == F64.infinity()
  }
}
