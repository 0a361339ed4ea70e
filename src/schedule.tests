import ./model { every_blank_track, every_track }
import ./samples { decided_section, random_study, sample_study, with_decisions }

// The sample study has room for four steps, and needs three years between raises.
fn allows(north: Track) -> Bool { check_schedule(sample_study(), [north, [0, 0, 0, 0, 0, 0]]) }

test "a schedule may raise nothing, or raise to the cap at once" {
  expect allows([0, 0, 0, 0, 0, 0])
  expect allows([4, 4, 4, 4, 4, 4])
}

test "a height can't fall or pass the cap" {
  expect not allows([2, 2, 2, 2, 2, 1])
  expect not allows([0, 0, 0, 0, 0, 5])
}

test "raises can be exactly the minimum number of years apart, and no closer" {
  expect allows([1, 1, 1, 2, 2, 2])
  expect not allows([1, 1, 2, 2, 2, 2])
  expect not allows([0, 0, 0, 1, 1, 2])
}

test "different sections can be raised in neighboring years" {
  expect check_schedule(sample_study(), [[1, 1, 1, 1, 1, 1], [0, 1, 1, 1, 1, 1]])
}

test "a schedule covers every section and every year" {
  expect not allows([0, 0, 0, 0, 0])
  expect not check_schedule(sample_study(), [[0, 0, 0, 0, 0, 0]])
}

test "a decided raise can't be left out, moved or resized, and only it may come early" {
  north = decided_section("North", [(2031, 100)])
  study = Study { ..sample_study(), first_open_year: 2035, sections: [north] }
  expect check_schedule(study, [[0, 2, 2, 2, 2, 3]])
  expect not check_schedule(study, [[0, 2, 2, 2, 3, 3]])
  expect not check_schedule(study, [[0, 0, 0, 0, 0, 0]])
  expect not check_schedule(study, [[2, 2, 2, 2, 2, 2]])
  expect not check_schedule(study, [[0, 1, 1, 1, 1, 1]])
  expect not check_schedule(study, [[0, 3, 3, 3, 3, 3]])
}

test "with past and decided raises, just the model's tracks are allowed" (seed: u32) {
  study = with_decisions(random_study(seed, 1, 7, 4), seed)
  allowed = every_track(study, study.sections[0])
  for track in every_blank_track(study, study.sections[0]) {
    expect check_schedule(study, [track]) == allowed.has(track)
  }
}
