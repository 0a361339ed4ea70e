import ./model { every_track, model_most_steps }
import ./samples { decided_section, random_study, sample_study, with_decisions }

// Twelve years, with room for four steps, three years apart.
fn tallest(section: Section, first_open_year: Int = 0) -> Track {
  tallest_track(Study { ..sample_study(), last_year: 2041, first_open_year }, section)
}

test "a section can go to its cap once it's open, and its last raise is long enough ago" {
  free = decided_section("North", [])
  expect tallest(free, each(0, 2030)) == List.filled(12, 4)
  expect tallest(free, 2041) == [0, 0, 0, 0, 0, 0, 0, 0, 0, 0, 0, 4]
  expect tallest(free, each(2042, 9999)) == List.filled(12, 0)
  expect tallest(Section { ..free, last_raised_year: 2029 }) == [0, 0, 4, 4, 4, 4, 4, 4, 4, 4, 4, 4]
}

test "an added raise keeps the gap on both sides of a decided one, and leaves room for it" {
  expect tallest(decided_section("North", [(2033, 50)])) == [3, 3, 3, 4, 4, 4, 4, 4, 4, 4, 4, 4]
  expect tallest(decided_section("North", [(2032, 50)])) == [0, 0, 1, 1, 1, 4, 4, 4, 4, 4, 4, 4]
  expect tallest(decided_section("North", [(2037, 50), (2031, 50)]))
    == [0, 1, 1, 1, 3, 3, 3, 4, 4, 4, 4, 4]
}

test "the tallest track is one of the model's, and none of them is ever higher" (seed: u32) {
  study = with_decisions(random_study(seed, 3, 8, 4), seed)
  for at, tallest_one in tallest_schedule(study) {
    tracks = every_track(study, study.sections[at])
    expect tracks.has(tallest_one)
    for year, steps in tallest_one {
      expect tracks.all(track => track[year] <= steps)
      expect steps == model_most_steps(study, study.sections[at], year)
    }
  }
}
