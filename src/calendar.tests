import ./samples { is_about, sample_section, sample_study }
import ./study { Section }

// Both sections are raised in the first year, and South again, to its cap, three years later.
fn two_works() -> Schedule { [[1, 1, 1, 1, 1, 1], [2, 2, 2, 4, 4, 4]] }

test "the calendar lists every raise, by year" {
  expect raises(sample_study(), two_works()) == [
    Raise { year: 0, section: 0, from_cm: 500, to_cm: 550 },
    Raise { year: 0, section: 1, from_cm: 500, to_cm: 600 },
    Raise { year: 3, section: 1, from_cm: 600, to_cm: 700 },
  ]
}

test "joint works pay for setup once, and later works are discounted" {
  study = Study { ..sample_study(), discount_rate_percent: 100.0 }
  built = construction(study, raises(study, two_works()))
  expect is_about(built.cost, (20.0 + 55.0 + 105.0) + (20.0 + 105.0) / 8.0)
  expect built.setup_saved == 20.0
}

test "no works cost nothing" {
  expect construction(sample_study(), []) == Construction { cost: 0.0, setup_saved: 0.0 }
}

test "a section has reached its cap when another step wouldn't fit" {
  expect capped_sections(sample_study(), two_works()) == [1]

  north = Section { ..sample_section("North"), max_height_cm: 599 }
  south = Section { ..sample_section("South"), max_height_cm: 750 }
  expect capped_sections(Study { ..sample_study(), sections: [north, south] }, two_works()) == [0]
}

test "a section that starts at its cap counts" {
  study = Study {
    ..sample_study(),
    sections: [Section { ..sample_section("North"), max_height_cm: 500 }],
  }

  expect capped_sections(study, [[0, 0, 0, 0, 0, 0]]) == [0]
}

test "a year's raises are one work, whichever section was raised first" {
  study = Study { ..sample_study(), min_years_between_raises: 2 }
  calendar = raises(study, [[0, 0, 1, 1, 2, 2], [1, 1, 2, 2, 2, 3]])
  expect works_by_year(calendar).map(work => work.map(raise => (raise.year, raise.section)))
    == [[(0, 1)], [(2, 0), (2, 1)], [(4, 0)], [(5, 1)]]
  expect construction(study, calendar)
    == Construction { cost: 4.0 * 20.0 + 5.0 * 55.0, setup_saved: 20.0 }
}
