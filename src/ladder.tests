import ./samples { sample_section, sample_study }
import ./study { Section, Study }

// South starts one step lower than North. Floods cost so much that every step is worth trying.
fn uneven_ring() -> Study {
  south = Section { ..sample_section("South"), height_cm: 450, max_height_cm: 550 }
  Study {
    ..sample_study(),
    flood_damage: 1e12,
    max_flood_probability: 1.0,
    sections: [sample_section("North"), south],
  }
}

test "a group's ladder raises the weakest member that can still rise" {
  expect Ladder.weakest_first(Tables(uneven_ring()), [0, 1], 0).rungs
    == [[0, 0], [0, 1], [1, 1], [1, 2], [2, 2], [3, 2], [4, 2]]
}

test "a long ladder skips steps, but keeps both ends" {
  rungs = Ladder.weakest_first(Tables(Study { ..uneven_ring(), step_cm: 1 }), [0, 1], 0).rungs
  expect rungs.size == 151 and rungs[0] == [0, 0] and rungs[150] == [200, 100]
}

test "a ladder through a schedule has a rung for each of its states" {
  schedule: Schedule = [[0, 2, 2, 2, 2, 2], [0, 0, 0, 0, 1, 1]]
  expect Ladder.through(Tables(uneven_ring()), [0, 1], schedule).rungs
    == [[0, 0], [1, 0], [2, 0], [2, 1], [2, 2], [3, 2], [4, 2]]
}

test "a ladder can skip any rung but the first" {
  expect Ladder.skipping(Tables(uneven_ring()), 0, [3, 2]).rungs == [[0], [1], [4]]
  expect Ladder.skipping(Tables(uneven_ring()), 1, [0, 1]).rungs == [[0], [2]]
}
