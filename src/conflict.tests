import ./samples { decided_section, sample_study }

// The sample study runs from 2030 to 2035, with room for four steps of 50 cm, three years apart.
fn conflict_of(raises: [(Int, Int)], last_raised_year: Int? = none) -> Text? {
  conflict_in(sample_study(), Section { ..decided_section("North", raises), last_raised_year })
}

test "decided raises may come in any order, and use all of the years, the gap and the cap" {
  expect conflict_of([]) is none
  expect conflict_of([(2035, 150), (2030, 50)]) is none
  expect conflict_of([(2032, 50), (2035, 50)], last_raised_year: 2029) is none
}

test "a decided raise has to be in the study's years" {
  year = each(0, 2029, 2036, 9999)
  expect conflict_of([(year, 50)])
    == "the decided raise in {year} is outside the study's years, 2030 to 2035"
}

test "a decided raise has to be a positive whole number of steps" {
  raise_cm = each(-50, 0, 49, 75)
  expect conflict_of([(2031, raise_cm)])
    == "the decided raise of {raise_cm} cm in 2031 isn't a positive whole number of 50 cm steps"
}

test "past and decided raises have to keep the gap, wherever they are in the list" {
  expect conflict_of([(2035, 50), (2030, 50), (2033, 50)])
    == "the raises in 2033 and 2035 are closer than the minimum gap of 3 years"
  expect conflict_of([(2035, 50), (2031, 50)], last_raised_year: 2029)
    == "the raises in 2029 and 2031 are closer than the minimum gap of 3 years"
}

test "two raises can't share a year, even with no gap" {
  study = Study { ..sample_study(), min_years_between_raises: each(0, 1, 3, Int.max_value()) }
  expect conflict_in(study, decided_section("North", [(2031, 50), (2031, 50)]))
    == "two raises are in the same year, 2031"
}

test "decided raises can't pass the cap together" {
  expect conflict_of([(2030, 150), (2034, 100)])
    == "the decided raises take it to 750 cm, past its cap of 700 cm"
}

test "the last raise has to be before the study" {
  expect conflict_of([], last_raised_year: each(0, 2029)) is none
  expect conflict_of([], last_raised_year: 2030)
    == "last_raised_year 2030 isn't before first_year 2030"
}
