import ./model { model_cost, model_exceeds, model_needless, model_weakest }
import ./samples {
  curve_of, decided_section, random_study, sample_section, sample_study, with_decisions, with_ties,
}
import ./tables { starting_schedule }

test "trimming leaves no needless step, and no risk or total higher" (seed: u32) {
  blank = with_ties(random_study(seed, 3, 10, 8), seed)
  for study in [blank, with_decisions(blank, seed)] {
    high = starting_schedule(study)
    lean = trimmed(study, high)
    expect model_needless(study, lean) == []
    expect not model_exceeds(model_cost(study, lean), model_cost(study, high))
    for year in 0..10 {
      expect not model_exceeds(
        model_weakest(study, lean, year).1,
        model_weakest(study, high, year).1,
      )
    }
  }
}

test "a decided raise stays as given, and a needless one beside it is dropped" {
  study = Study {
    ..sample_study(),
    sections: [sample_section("North"), decided_section("South", [(2030, 100)])],
  }

  north: Track = [0, 0, 0, 0, 0, 0]
  expect trimmed(study, [north, [2, 2, 2, 3, 3, 3]]) == [north, [2, 2, 2, 2, 2, 2]]
}

test "of two raises that could shrink, the earlier one does" {
  north: Track = [0, 0, 0, 2, 2, 2]
  expect trimmed(sample_study(), [north, [2, 2, 2, 4, 4, 4]]) == [north, north]
}

// At 650 cm South fails exactly as often as the quay, but rounding makes it a little likelier.
test "rounding doesn't make a step look needed" {
  quay = Section { ..sample_section("Quay"), failure_curve: curve_of([(500, 1e-5), (550, 1e-6)]) }
  south = Section {
    ..sample_section("South"),
    failure_curve: curve_of([(500, 0.01), (550, 0.001)]),
  }

  study = Study { ..sample_study(), last_year: 2030, sections: [quay, south] }
  expect study.probability_after(south, 3, 0) > 1e-5
  expect trimmed(study, [[0], [4]]) == [[0], [3]]
}
