import ./model { every_track, model_cost }
import ./samples { is_about, random_study, sample_section, sample_study, with_decisions }

test "a schedule's cost matches the model's" (seed: u32, north_pick: u16, south_pick: u16) {
  blank = random_study(seed, 2, 5, 3)
  study = each(blank, with_decisions(blank, seed))
  tables = Tables(study)
  var schedule: Schedule = []
  for at, pick in [north_pick, south_pick] {
    section = tables.sections[at]
    tracks = every_track(study, study.sections[at])
      .filter(track => section.added(track, 4) <= section.worth_trying)
    schedule.push(tracks[Int(pick) % tracks.size])
  }

  expect is_about(tables.cost(schedule), model_cost(study, schedule))
}

test "the limit gives way only in years when the caps put it out of reach" {
  study = Study { ..sample_study(), sea_rise_cm_per_year: 50.0 }
  expect Tables(study).allowed[..5].all(allowed => allowed == 0.001)
  expect is_about(Tables(study).allowed[5], 0.01)
}

test "heights that can't pay are left out, however high the cap is" {
  uncapped = Section { ..sample_section("North"), max_height_cm: 2_000_000_000 }
  study = Study { ..sample_study(), flood_damage: 1e6, sections: [uncapped] }

  // A step costs 50. Six years' damage is 60 after two steps, and 6 after three.
  expect Tables(study).sections[0].worth_trying == 3
}

test "heights that the limit needs are kept, even if they don't pay" {
  study = Study { ..sample_study(), flood_damage: 0.0, max_flood_probability: 0.00002 }
  expect Tables(study).sections[0].worth_trying == 2
}
