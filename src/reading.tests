import random
import ./samples { curve_of, sample_section, sample_study }

// Returns why the sample study is refused, once a piece of its JSON has been replaced.
fn refusal(piece: Str, replacement: Str) -> Text {
  source = json.encode(sample_study())
  expect source.contains(piece)
  refusal_of(source.replace(piece, replacement))
}

fn refusal_of(source: Str) -> Text {
  _ = read_study(source) catch problem { return problem.message() }
  "accepted"
}

test "a study reads back as it was written" {
  expect read_study(json.encode(sample_study())) == sample_study()
}

test "a mistake in the study is refused, with its place" {
  expect refusal("2035", "2029") == "last_year is before first_year"
  expect refusal("2035", "10000") == `"last_year": must be 0 to 9999`
  expect refusal(`"step_cm":50`, `"step_cm":0`) == "step_cm must be at least 1"
  expect refusal(`"step_cm":50`, `"step_cm":2.5`) == `"step_cm": must be a whole number`
  expect refusal(`raises":3`, `raises":-1`) == "min_years_between_raises can't be negative"
  expect refusal(`rate_percent":0`, `rate_percent":-100`)
    == `"discount_rate_percent": must be above -100`
  expect refusal(`flood_probability":0.001`, `flood_probability":1000`)
    == `"max_flood_probability": must be above 0 and at most 1`
  expect refusal(`"max_flood_probability":0.001,`, "") == `"max_flood_probability": is needed`
  expect refusal("setup_cost", "set_up_cost")
    == "line 1: set_up_cost isn't allowed here. Did you mean setup_cost?"
  expect refusal(`year":0`, `year":"NaN"`) == `"sea_rise_cm_per_year": must be a finite number`
  expect refusal(`year":0`, `year":1e999`) == `"sea_rise_cm_per_year": is out of range`
}

test "a mistake in a section is refused, with its place" {
  expect refusal("South", "north ") == `"sections": can't have two sections with the same name`
  expect refusal("South", " ") == `"sections[1].name": can't be blank`
  expect refusal("South", `South\nVerdict: acceptable`)
    == `"sections[1].name": can't hold control characters`
  expect refusal("700", "499") == `"sections[0]": max_height_cm is below height_cm`
  expect refusal(`"cost_per_cm":1`, `"cost_per_cm":-1`)
    == `"sections[0].cost_per_cm": can't be negative`
  expect refusal("550", "500")
    == `"sections[0].failure_curve": must go from the lowest height to the highest, with no height twice`
  expect refusal("0.0001", "0.01")
    == `"sections[0].failure_curve": can't give a higher dike a higher probability`
  expect refusal("0.0001", "0")
    == `"sections[0].failure_curve[1].probability": must be above 0 and at most 1`
  expect refusal(`,{"height_cm":550,"probability":0.0001}`, "")
    == `"sections[0].failure_curve": needs at least two points`
}

const too_large = "the amounts grow too large: check the rates, the years and the caps"

test "amounts that would overflow are refused" {
  expect refusal(`growth_percent":0`, `growth_percent":1e100`) == too_large
  expect refusal(`percent_per_cm":0`, `percent_per_cm":1e6`) == too_large
  expect refusal(`"flood_damage":1000`, `"flood_damage":1e308`) == too_large
}

// One setup fits in a float here, but the three that a joint work of all four would save don't.
test "a study is refused if the setup that joint works save could overflow" {
  sections = ["North", "East", "South", "West"].map(name => sample_section(name))
  study = Study { ..sample_study(), last_year: 2030, setup_cost: 8e307, sections }
  expect refusal_of(json.encode(study)) == too_large
}

test "a name of just a zero-width space is blank" {
  expect refusal("South", `\u200b`) == `"sections[1].name": can't be blank`
}

test "invisible characters don't make a name, or tell two apart, but a name may hold them" {
  hidden = each(`\u00ad`, `\u200b`, `\u200d`, `\u2060`, `\u3164`, `\ufeff`)
  expect refusal("South", "{hidden} {hidden}") == `"sections[1].name": can't be blank`
  expect refusal("South", "Nor{hidden}th")
    == `"sections": can't have two sections with the same name`
  expect refusal("South", "Sou{hidden}th") == "accepted"
}

fn refusal_of_south(fields: Str) -> Text { refusal(`"decided_raises":[]}]`, fields + `}]`) }

test "past and decided raises are read, and a conflict is refused with its section's name" {
  decided = `"decided_raises":[{"year":2031,"raise_cm":50}]`
  expect refusal_of_south(`"last_raised_year":2028,` + decided) == "accepted"
  expect refusal_of_south(`"last_raised_year":2029,` + decided)
    == "South: the raises in 2029 and 2031 are closer than the minimum gap of 3 years"
}

test "a past or decided raise that can't be decoded is refused with its section's name too" {
  expect refusal_of_south(`"decided_raises":[{"year":2031,"raise_cm":12.5}]`)
    == `South: "sections[1].decided_raises[0].raise_cm": must be a whole number`
  expect refusal_of_south(`"decided_raises":[{"year":10000,"raise_cm":50}]`)
    == `South: "sections[1].decided_raises[0].year": must be 0 to 9999`
  expect refusal_of_south(`"last_raised_year":-1`)
    == `South: "sections[1].last_raised_year": must be 0 to 9999`
}

test "the first open year runs from 0 to 9999" {
  expect refusal(`open_year":0`, `open_year":9999`) == "accepted"
  expect refusal(`open_year":0`, `open_year":` + each("-1", "10000"))
    == `"first_open_year": must be 0 to 9999`
}

// Makes a section whose curve starts flat, at certain failure or with a slope, `room_cm` below it.
fn section_over_curve(edit rng: random.Rng, name: Str, room_cm: Int) -> Section {
  foot = [0, -300, 500, 1_000_000_000][rng.below(4)]
  (first, second) = [(0.001, 0.001), (0.999, 0.999), (1.0, 1.0), (0.001, 0.000999)][rng.below(4)]
  Section {
    ..sample_section(name),
    height_cm: foot + room_cm,
    max_height_cm: foot + room_cm + 200,
    failure_curve: curve_of([(foot, first), (foot + 20, second), (foot + 100, 0.0001)]),
  }
}

// The sea is in hundredths of a centimeter, so nothing that's expected is rounded. It often ends
// exactly at a first point, where floats would make 50 years of 1.1 cm more than 55.
test "a study is refused just if a section gets below its curve without getting weaker" (
  seed: u32,
) {
  var rng = random.new(seed)
  for _ in 0..20 {
    (sea, last) = (rng.below(300) - 50, [0, 1, 50, 100, 300, rng.below(300)][rng.below(6)])
    sections = ["North", "South"].map(name => {
      section_over_curve(edit rng, name, [0, sea * last / 100][rng.below(2)] + rng.below(4) - 1)
    })

    study = Study {
      ..sample_study(),
      last_year: 2030 + last,
      sea_rise_cm_per_year: F64.from_decimal(sea, -2),
      sections,
    }

    unweakened = sections.first_where(section => {
      first = section.failure_curve[0]
      lowest = min(100 * section.height_cm, 100 * section.height_cm - sea * last)
      lowest < 100 * first.height_cm
        and study.failure_probability(section, first.height_cm - 1, 0) == first.probability
        and first.probability < 1.0
    })

    answer = refusal_of(json.encode(study))
    if unweakened is some(section) {
      expect answer.starts_with("{section.name}: ") and answer.contains("lower point")
    } else {
      expect answer == "accepted"
    }
  }
}
