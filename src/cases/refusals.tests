// Studies that are refused for their second section.
import json
import server/scenarios { CommandResult }
import ../main { run_dike }
import ../samples { curve_of, raises_of }
import ../study { Section, Study }

const north = Section {
  name: "North",
  height_cm: 530,
  max_height_cm: 630,
  failure_curve: curve_of([(500, 0.001), (550, 0.0001)]),
  cost_per_cm: 1.0,
}

const base = Study {
  first_year: 2030,
  last_year: 2035,
  sea_rise_cm_per_year: 4.0,
  economic_growth_percent: 2.0,
  discount_rate_percent: 4.0,
  flood_damage: 3000.0,
  max_flood_probability: 0.001,
  step_cm: 20,
  min_years_between_raises: 3,
  sections: [north],
}

test "a decided raise of 12.5 cm is refused by its section's name" with scenarios {
  south = Section { ..north, name: "South", decided_raises: raises_of([(2031, 12)]) }
  source = json.encode(Study { ..base, sections: [north, south] })
  expect run_dike("study.json", source.replace(`"raise_cm":12`, `"raise_cm":12.5`))
    == CommandResult {
      exit_code: 2,
      stderr: "dike: South: \"sections[1].decided_raises[0].raise_cm\": must be a whole number\n",
    }
}

test "a decided raise doesn't excuse a curve that starts flat" with scenarios {
  meadow = Section {
    name: "Meadow",
    height_cm: 500,
    max_height_cm: 700,
    failure_curve: curve_of([(500, 0.001), (520, 0.001), (600, 0.0001)]),
    cost_per_cm: 1.0,
    decided_raises: raises_of([(2030, 100)]),
  }

  source = json.encode(Study { ..base, sections: [north, meadow] })
  expect run_dike("study.json", source) == CommandResult {
    exit_code: 2,
    stderr: "dike: Meadow: the failure curve starts flat at 500 cm, and the present height less "
      + "the sea's rise is below that in 2031: add a lower point to the curve\n",
  }
}

test "two names that differ only in case and outer spaces are refused" with scenarios {
  source = json.encode(Study { ..base, sections: [north, Section { ..north, name: "South" }] })
  expect run_dike("study.json", source.replace("South", " north")) == CommandResult {
    exit_code: 2,
    stderr: "dike: \"sections\": can't have two sections with the same name\n",
  }
}
