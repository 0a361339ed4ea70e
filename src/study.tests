import ./samples { is_about, sample_section, sample_study }

test "only whole steps count toward the cap" {
  expect sample_study().steps_to_cap(sample_section("North")) == 4
  expect sample_study().steps_to_cap(Section { ..sample_section("North"), max_height_cm: 699 }) == 3
}

test "sea rise undoes height" {
  study = Study { ..sample_study(), sea_rise_cm_per_year: 10.0 }
  expect study.failure_probability(study.sections[0], 550, 0) == 0.0001
  expect study.failure_probability(study.sections[0], 550, 5) == 0.001
}

test "growth and discounting compound each year" {
  study = Study { ..sample_study(), economic_growth_percent: 10.0, discount_rate_percent: 25.0 }
  expect study.damage_in(0) == 1000.0 and study.discount(0) == 1.0
  expect is_about(study.damage_in(2), 1210.0)
  expect is_about(study.discount(2), 0.64)
}

test "a raise costs more the higher it ends" {
  expect sample_section("North").raise_cost(550, 650) == 105.0
  steep = Section { ..sample_section("North"), cost_growth_percent_per_cm: 10.0 }
  expect is_about(steep.raise_cost(501, 502), 6.0 * 1.21)
}
