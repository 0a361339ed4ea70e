import random
import ./model {
  model_cost, model_exceeds, model_most_steps, model_probability, model_raise, model_shown_years,
  model_weakest,
}
import ./samples {
  curve_of, random_schedule, random_study, sample_section, sample_study, section_of_strength,
  with_decisions,
}
import ./search { best_schedule }
import ./study { Section }

fn lines_under(text: Str, title: Str) -> List<Str> {
  part = text.split_text("\n\n").first_where(part => part.starts_with(title)) else panic("no part")
  copy part.lines()[1..]
}

// Splits a part's lines into cells, and leaves out the empty ones.
fn rows_under(text: Str, title: Str) -> List<List<Text>> {
  lines_under(text, title).map(line => {
    line.split_text("  ").filter(cell => not cell.is_blank()).map(cell => "{cell.trim()}")
  })
}

fn number_in(cell: Str) -> F64 { cell.replace(",", "").to_float() else panic("not a number") }

// The odds have to be rounded down, with room only for the model's own rounding.
fn shows_odds(cell: Str, probability: F64) -> Bool {
  count = number_in(cell.strip_prefix("1 in ") else return false)
  unit = if model_exceeds(probability, 0.01) { 0.01 } else { 1.0 }
  count * probability <= 1.0 + 1e-12 and (count + unit) * probability >= 1.0 - 1e-12
}

fn shows_money(cell: Str, amount: F64) -> Bool { number_in(cell).is_near(amount, 0.00501) }

// Four sections for twelve years. The last is the second's twin, so they often tie for weakest.
fn random_plan(seed: u32) -> (Study, Schedule) {
  var rng = random.new(seed)
  ring = random_study(seed, 3, 12, 1 + Int(seed) % 5)
  twin = Section { ..ring.sections[1], name: "A twin" }
  study = Study { ..ring, sections: ring.sections + [twin] }
  (study, random_schedule(edit rng, study))
}

// Four sections for twelve years, with past and decided raises, and the search's schedule.
fn decided_plan(seed: u32) -> (Study, Schedule) {
  study = with_decisions(random_study(seed, 4, 12, 4), seed)
  (study, best_schedule(study))
}

test "the random plans have ties, many periods, caps, joint works and both verdicts" {
  plans = List.filled_by(40, seed => random_plan(u32(seed)))
  texts = plans.map(((study, schedule)) => report(study, schedule))
  expect plans.any(((study, schedule)) => {
    model_weakest(study, schedule, 5).0 == 1 and schedule[1][5] == schedule[3][5]
  })

  expect texts.any(text => lines_under(text, "Weakest section").size > 5)
  expect texts.any(text => lines_under(text, "Sections that reach").size > 3)
  for words in [
    "Acceptable",
    "NOT ACCEPTABLE",
    "Even at its cap",
    "no room for another step",
    "This calendar leaves",
    "None.",
    "Joint setup",
  ] {
    expect texts.any(text => text.contains(words))
  }
}

// --- The whole report

test "a report has the verdict, the costs, the calendar, the caps and the risks" {
  study = Study { ..sample_study(), flood_damage: 1e6 }
  expect report(study, [[0, 1, 1, 1, 1, 1], [0, 1, 1, 1, 4, 4]]) == """
    Acceptable: the flood probability is within the limit of 1 in 1,000 in every year.

    Cost, discounted to 2030
    Construction             305.00
    Expected flood damage  1,500.00
    Total                  1,805.00
    Joint works save 20.00 in setup.

    Construction calendar
    Year  Work         Raise cm   Height cm    Cost  Year's cost
    2031  Joint setup                         20.00       130.00
            North           +50  500 -> 550   55.00
            South           +50  500 -> 550   55.00
    2034  Setup                               20.00       175.00
            South          +150  550 -> 700  155.00

    Sections that reach their height cap
    Section  From  Height cm  Cap cm
    South    2034        700     700

    Weakest section
    Period     Section  Highest risk
    2030-2035  North      1 in 1,000

    Yearly risk
    Year  Flood probability  Expected damage  Weakest
    2030         1 in 1,000         1,000.00  North
    2031        1 in 10,000           100.00  North
    2032        1 in 10,000           100.00  North
    2033        1 in 10,000           100.00  North
    2034        1 in 10,000           100.00  North
    2035        1 in 10,000           100.00  North

    """
}

test "a report says so if nothing is raised or capped" {
  text = report(sample_study(), [[0, 0, 0, 0, 0, 0], [0, 0, 0, 0, 0, 0]])
  expect text.contains("Construction calendar\nNo section is raised.\n")
  expect text.contains("Sections that reach their height cap\nNone.\n")
  expect not text.contains("Joint")
}

test "odd studies get a whole report" {
  base = sample_study()
  free = Section { ..base.sections[0], cost_per_cm: 0.0, fixed_cost: 0.0 }
  stuck = Section { ..base.sections[1], max_height_cm: 500 }
  study = Study {
    ..base,
    last_year: each(2030, 2035),
    sea_rise_cm_per_year: each(-1e308, -30.0, 30.0, 1e308),
    discount_rate_percent: each(-99.0, 1e300),
    flood_damage: each(0.0, 1e200),
    step_cm: each(50, 2_147_483_647),
    min_years_between_raises: each(0, Int.max_value()),
    sections: [free, each(base.sections[1], stuck)],
  }

  text = report(study, best_schedule(study))
  expect lines_under(text, "Yearly risk").size == study.year_count() + 1
  expect text.starts_with("Acceptable") == not text.contains("OVER LIMIT")
  expect text.starts_with("Acceptable") == not text.contains("Even at ")
  expect not text.contains("NaN") and not text.lower_ascii().contains("inf")
}

// --- The verdict

fn verdict_of(study: Study, schedule: Schedule) -> Text {
  "{report(study, schedule).split_text("\n\n")[0]}"
}

// Returns the verdict's first line.
fn count_line(study: Study, schedule: Schedule) -> Text {
  limit = study.max_flood_probability
  years = List.filled_by(12, year => year)
  over = years.filter(year => model_exceeds(model_weakest(study, schedule, year).1, limit))
  if over.first() is some(first) {
    "NOT ACCEPTABLE: the flood probability is over the limit of {odds(limit)}"
      + " in {over.size.with_noun("year", "years")}, first in {2030 + first}."
  } else {
    "Acceptable: the flood probability is within the limit of {odds(limit)} in every year."
  }
}

fn low_cap_lines(study: Study) -> Text {
  var lines = ""
  for section in study.sections {
    steps = (section.max_height_cm - section.height_cm) / 20
    first = List
        .filled_by(12, year => model_probability(study, section, steps, year))
        .find_where(probability => model_exceeds(probability, study.max_flood_probability))
      else continue
    short_cm = (section.max_height_cm - section.height_cm) % 20
    height = if short_cm == 0 {
      "its cap"
    } else {
      "{section.max_height_cm - short_cm} cm, with no room for another step"
    }

    lines += "\nEven at {height}, {section.name} is over the limit in {2030 + first}."
  }

  lines
}

fn held_back_lines(study: Study) -> Text {
  limit = study.max_flood_probability
  var lines = ""
  for section in study.sections {
    cap = (section.max_height_cm - section.height_cm) / 20
    for year in 0..12 {
      most = model_most_steps(study, section, year)
      if model_exceeds(model_probability(study, section, cap, year), limit) { continue }
      if not model_exceeds(model_probability(study, section, most, year), limit) { continue }
      lines += "\nEven at {section.height_cm + 20 * most} cm, the most it can be by then, "
        + "{section.name} is over the limit in {2030 + year}."
      break
    }
  }

  lines
}

// Returns the calendar year in which a schedule first leaves a section over the limit.
fn first_over(study: Study, schedule: Schedule, at: Int) -> Int? {
  for year, steps in schedule[at] {
    probability = model_probability(study, study.sections[at], steps, year)
    if model_exceeds(probability, study.max_flood_probability) { return study.first_year + year }
  }

  none
}

// Returns the lines that have to follow those of `even_at`.
fn left_over_lines(study: Study, schedule: Schedule, even_at: Str) -> Text {
  var lines = ""
  for at, section in study.sections {
    year = first_over(study, schedule, at) else continue
    if even_at.contains(", {section.name} is over the limit in {year}.") { continue }
    lines += "\nThis calendar leaves {section.name} over the limit, first in {year}."
  }

  lines
}

test "the verdict counts the years over the limit, and then names the sections by cause" (
  seed: u32,
) {
  for (study, schedule) in [random_plan(seed), decided_plan(seed)] {
    even_at = low_cap_lines(study) + held_back_lines(study)
    verdict = verdict_of(study, schedule)
    expect verdict
      == count_line(study, schedule) + even_at + left_over_lines(study, schedule, even_at)
  }
}

test "the search's schedule is only called unacceptable with a section that can't be high enough" (
  seed: u32,
) {
  (study, schedule) = decided_plan(seed)
  verdict = verdict_of(study, schedule)
  expect verdict.starts_with("Acceptable") == not verdict.contains("Even at ")
}

test "each section that's over the limit is named once with its first year, and no other is" (
  seed: u32,
) {
  for (study, schedule) in [random_plan(seed), decided_plan(seed)] {
    verdict = verdict_of(study, schedule).lines()
    for at, section in study.sections {
      naming = verdict.filter(line => line.contains(section.name))
      if first_over(study, schedule, at) is some(year) {
        expect naming.count(line => line.ends_with(" in {year}.")) == 1
      } else {
        expect naming.is_empty()
      }
    }
  }
}

test "at the height that the verdict gives, a section goes over the limit in that year" (
  seed: u32,
) {
  (study, schedule) = random_plan(seed)
  for line in report(study, schedule).lines() {
    words = line.strip_prefix("Even at ")?.words().list() else continue
    section =
      study.sections.first_where(section => line.contains(section.name)) else panic("no name")
    height_cm = if words[0] == "its" {
      section.max_height_cm
    } else {
      words[0].to_int() else panic("a height")
    }

    first = List
      .filled_by(12, year => model_probability(study, Section { ..section, height_cm }, 0, year))
      .find_where(probability => model_exceeds(probability, study.max_flood_probability))
    expect first is some(year) and line.ends_with("is over the limit in {2030 + year}.")
  }
}

test "a report marks each year that's over the limit" {
  study = Study { ..sample_study(), sea_rise_cm_per_year: 42.0 }
  lines = report(study, [[4, 4, 4, 4, 4, 4], [4, 4, 4, 4, 4, 4]]).lines()
  expect lines[0]
    == "NOT ACCEPTABLE: the flood probability is over the limit of 1 in 1,000 in 1 year, first in 2035."
  expect lines[1] == "Even at its cap, North is over the limit in 2035."
  expect lines[2] == "Even at its cap, South is over the limit in 2035."
  expect lines.filter(line => line.contains("OVER LIMIT"))
    == ["2035           1 in 630             1.58  North    OVER LIMIT"]
}

// At its cap of 590 cm North would fail once in 63,000 years, but steps of 50 cm end at 550.
test "a cap that's high enough isn't blamed for steps that stop short of it" {
  north = Section { ..sample_study().sections[0], max_height_cm: 590 }
  study = Study { ..sample_study(), max_flood_probability: 0.00005, sections: [north] }
  expect report(study, best_schedule(study)).lines()[1]
    == "Even at 550 cm, with no room for another step, North is over the limit in 2030."
}

test "a section can be held back in one year, and capped too low for a later one" {
  study = Study {
    ..sample_study(),
    sea_rise_cm_per_year: 42.0,
    first_open_year: 2033,
    sections: [sample_section("North")],
  }

  expect report(study, best_schedule(study)).lines()[1..4] == [
    "Even at its cap, North is over the limit in 2035.",
    "Even at 500 cm, the most it can be by then, North is over the limit in 2031.",
    "",
  ]
}

// --- The limit's margin, in the schedule and the verdict

// Only the limit calls for a raise here, and waiting always saves money. So the cheapest schedule
// has each section as low as the limit allows in every year.
fn limit_only_study(sections: [Section], limit: F64) -> Study {
  Study {
    ..sample_study(),
    discount_rate_percent: 4.0,
    flood_damage: 0.0,
    max_flood_probability: limit,
    step_cm: 1,
    min_years_between_raises: 0,
    setup_cost: 0.0,
    sections: sections.map(section => Section { ..section, fixed_cost: 0.0 }),
  }
}

// Strengths are in whole millimeters, so nothing that's expected is rounded.
test "a study in round numbers gets the schedule and the verdict that whole numbers give" (
  seed: u32,
) {
  var rng = random.new(seed)
  (tenfold, tens) = (10 + 10 * rng.below(10), 2 + rng.below(6))
  (needed, sea_rise) = (10 * tenfold * tens, [0, 2, 4, 5, 10][rng.below(5)])
  starts = List.filled_by(3, _ => needed - 10 * rng.below(3))
  caps = starts.map(start => start + 10 + 10 * rng.below(5))
  sections = List.filled_by(3, at => {
    section = section_of_strength(edit rng, "S{at}", starts[at] / 10, tenfold)
    Section { ..section, max_height_cm: section.height_cm + (caps[at] - starts[at]) / 10 }
  })

  study = Study {
    ..limit_only_study(sections, F64.from_decimal(1, -tens)),
    sea_rise_cm_per_year: F64(sea_rise) / 10.0,
  }

  schedule = best_schedule(study)
  text = report(study, schedule)
  lowest_cap = caps.min() else panic("no sections")
  needs = List.filled_by(6, year => needed + sea_rise * year)
  expect text.starts_with("Acceptable") == (lowest_cap >= needs[5])
  for at, start in starts {
    expect schedule[at] == needs.map(need => max(min(need, lowest_cap) - start, 0).ceil_div(10))
    named = text.cut_text("Even at its cap, S{at} is over the limit in ").1?.first_bytes(4).to_int()
    expect named == needs.find_where(need => need > caps[at]).map(year => 2030 + year)
  }

  for year, row in rows_under(text, "Yearly risk")[1..] {
    expect row.has("OVER LIMIT") == (needs[year] > lowest_cap)
    if [0, 1, 2].map(at => starts[at] + 10 * schedule[at][year]).min() == needs[year] {
      expect row[1] == "1 in {Int(10).pow(tens).with_commas()}"
    }
  }
}

// Each height's risk is a whole number of notches over the limit, and three notches fit the margin.
test "the margin is given once, from the limit or else from the weakest cap" (seed: u32) {
  var rng = random.new(seed)
  limit = F64(0.1).pow(1.0 + 8.0 * rng.float())
  notches = List.filled_by(3, _ => List.filled_by(4, _ => rng.below(14)).sorted().reversed())
  sections = List.filled_by(3, at => Section {
    ..sample_section("S{at}"),
    max_height_cm: 503,
    failure_curve: curve_of(List.filled_by(4, steps => {
      (500 + steps, limit * (1.0 + F64(notches[at][steps]) * 0.3e-12))
    })),
  })

  study = limit_only_study(sections, limit)
  schedule = best_schedule(study)
  text = report(study, schedule)
  weakest_cap = notches.map(by_steps => by_steps[3]).max() else panic("no sections")
  is_kept = weakest_cap <= 3
  most = if is_kept { 3 } else { weakest_cap + 3 }
  expect text.starts_with("Acceptable") == is_kept
  expect text.count("OVER LIMIT") == if is_kept { 0 } else { 6 }
  for at, by_steps in notches {
    expect schedule[at].all(steps => steps == by_steps.find_where(notch => notch <= most))
    expect text.contains("Even at its cap, S{at}") == (by_steps[3] > 3)
    expect text.contains("This calendar leaves S{at}")
      == (by_steps[3] <= 3 < by_steps[schedule[at][0]])
  }
}

// --- The costs and the calendar

test "the printed costs are the model's, and so is what joint works save" (seed: u32) {
  (study, schedule) = random_plan(seed)
  unlimited = Study { ..study, max_flood_probability: 1.0 }
  harmless = Study { ..unlimited, flood_damage: 0.0 }
  total = model_cost(unlimited, schedule)
  built = model_cost(harmless, schedule)
  rows = rows_under(report(study, schedule), "Cost")
  expect rows[0][0] == "Construction" and shows_money(rows[0][1], built)
  expect rows[1][0] == "Expected flood damage" and shows_money(rows[1][1], total - built)
  expect rows[2][0] == "Total" and shows_money(rows[2][1], total)

  var built_apart = 0.0
  for at, section in study.sections {
    built_apart += model_cost(Study { ..harmless, sections: [section] }, [schedule[at]])
  }

  saving = if rows.size > 3 {
    rows[3][0].trim_prefix("Joint works save ").trim_suffix(" in setup.")
  } else {
    "0"
  }

  expect shows_money(saving, built_apart - built)
}

test "the printed calendar leads to the printed total, as the model prices it" (seed: u32) {
  study = random_study(seed, 4, 12, 5)
  text = report(study, best_schedule(study))

  // A raise reads "Section 2  +40  500 -> 540  12.34", below the line that has its year.
  var schedule: Schedule = List.filled(4, List.filled(12, 0)), year = 0
  for line in lines_under(text, "Construction calendar") {
    words = line.words().list()
    if words[0].to_int() is some(calendar_year) { year = calendar_year - 2030 }
    ["Section", number, _, _, "->", height, _] = words else continue
    at = number.to_int() else panic("a section's number")
    raised_cm = (height.to_int() else panic("a height")) - study.sections[at].height_cm
    schedule[at][year..].fill(raised_cm / 20)
  }

  total = lines_under(text, "Cost")[2].strip_prefix("Total") else panic("the total's line")
  printed = total.trim().replace(",", "").to_float() else panic("an amount")
  expect printed.is_near(model_cost(study, schedule), 0.00501)
}

test "the printed calendar has each raise once, and one setup for each year with works" (
  seed: u32,
) {
  (study, schedule) = random_plan(seed)
  rows = rows_under(report(study, schedule), "Construction calendar")
  var next = 1, steps = List.filled(4, 0)
  for year in 0..12 {
    raised = [0, 1, 2, 3].filter(at => schedule[at][year] > steps[at])
    if raised.is_empty() { continue }
    [printed_year, work, setup, total] = rows[next] else panic("a setup has four cells")
    expect printed_year == "{2030 + year}" and shows_money(setup, study.setup_cost)
    expect work == if raised.size > 1 { "Joint setup" } else { "Setup" }
    next += 1

    var year_cost: F64 = study.setup_cost
    for at in raised {
      section = study.sections[at]
      (from, to) = (section.height_cm + 20 * steps[at], section.height_cm + 20 * schedule[at][year])
      cost = model_raise(study, section, steps[at], schedule[at][year])
      expect rows[next][..3].join("|") == "{section.name}|+{to - from}|{from} -> {to}"
      expect shows_money(rows[next][3], cost)
      year_cost += cost
      steps[at] = schedule[at][year]
      next += 1
    }

    expect shows_money(total, year_cost)
  }

  expect rows.size == next
}

test "the printed calendar has just the decided raises marked, and the others in open years" (
  seed: u32,
) {
  study = with_decisions(random_study(seed, 4, 12, 5), seed)
  rows = rows_under(report(study, best_schedule(study)), "Construction calendar")
  for section in study.sections {
    var marked = List<(Int, Int)>(), year = 0, last_year: Int = section.last_raised_year else 0
    for row in rows {
      year = row[0].to_int() else year
      if row[0] != section.name { continue }
      expect year - last_year >= max(study.min_years_between_raises, 1)
      last_year = year
      if row is [_, raise_cm, _, _, "decided"] {
        marked.push((year, raise_cm.to_int() else panic("a raise")))
      } else {
        expect row.size == 4 and year >= study.first_open_year
      }
    }

    given = section.decided_raises.map(raise => (Int(raise.year), Int(raise.raise_cm)))
    expect marked == given.sorted()
  }
}

// --- The caps, the periods and the yearly table

test "each capped section is printed with its year, its height and its cap" (seed: u32) {
  (study, schedule) = random_plan(seed)
  var expected: List<List<Text>> = [["Section", "From", "Height cm", "Cap cm"]]
  for at, section in study.sections {
    heights = schedule[at].map(steps => section.height_cm + 20 * steps)
    year = heights.find_where(height => height + 20 > section.max_height_cm) else continue
    expected.push([section.name, "{2030 + year}", "{heights[year]}", "{section.max_height_cm}"])
  }

  if expected.size == 1 { expected = [["None."]] }
  expect rows_under(report(study, schedule), "Sections that reach") == expected
}

test "the printed periods are the longest runs of one weakest section" (seed: u32) {
  (study, schedule) = random_plan(seed)
  years = List.filled_by(12, year => year)
  runs = years.chunks_by(year => model_weakest(study, schedule, year).0)
  rows = rows_under(report(study, schedule), "Weakest section")
  expect rows.size == runs.size + 1
  for at, run in runs {
    (first, last) = (2030 + run[0], 2030 + run[run.size - 1])
    highest = run.map(year => model_weakest(study, schedule, year).1).max() else panic("no years")
    [period, name, risk] = rows[at + 1] else panic("a period has three cells")
    expect period == if first == last { "{first}" } else { "{first}-{last}" }
    expect name == study.sections[model_weakest(study, schedule, run[0]).0].name
    expect shows_odds(risk, highest)
  }
}

test "each year is printed with its weakest section's risk, and marked if it's over" (seed: u32) {
  (study, schedule) = random_plan(seed)
  rows = rows_under(report(study, schedule), "Yearly risk")
  expect rows.size == 13
  for year, row in rows[1..] {
    (weakest, probability) = model_weakest(study, schedule, year)
    growth = (1.0 + study.economic_growth_percent / 100.0).powi(year)
    expect row[0] == "{2030 + year}" and row[3] == study.sections[weakest].name
    expect shows_odds(row[1], probability)
    expect shows_money(row[2], probability * study.flood_damage * growth)
    expect row[4..].join("")
      == if model_exceeds(probability, study.max_flood_probability) { "OVER LIMIT" } else { "" }
  }
}

// --- The shorter table of --every

fn printed_years(text: Str) -> List<Int> {
  rows_under(text, "Yearly risk")[1..].map(row => row[0].to_int() else panic("a year"))
}

test "a shorter table has the model's years with their full rows, and nothing else changes" (
  seed: u32,
) {
  (ring, schedule) = random_plan(seed)
  first_year = each(0, 2033, 9988)
  study = Study { ..ring, first_year, last_year: first_year + 11 }
  full = report(study, schedule)
  full_rows = rows_under(full, "Yearly risk")
  for interval in [1, 2, 5, 10, 2040, 9999] {
    short = report(study, schedule, interval)
    rows =
      model_shown_years(study, schedule, interval).map(year => full_rows[1 + year - first_year])
    expect rows_under(short, "Yearly risk") == [full_rows[0]] + rows
    expect short.cut_text("Yearly risk\n").0 == full.cut_text("Yearly risk\n").0
    expect short.count("OVER LIMIT") == full.count("OVER LIMIT")
  }
}

test "the random plans have years to leave out, and years that only the limit keeps in" {
  var left_out = 0, kept_in = 0
  for seed in 0..40 {
    (study, schedule) = random_plan(u32(seed))
    unlimited = Study { ..study, max_flood_probability: 1.0 }
    count = model_shown_years(study, schedule, 9999).size
    if count < 12 { left_out += 1 }
    if count > model_shown_years(unlimited, schedule, 9999).size { kept_in += 1 }
  }

  expect left_out >= 20 and kept_in >= 3
}

test "a shorter table still marks every year that the verdict counts" {
  study = Study {
    ..sample_study(),
    last_year: 2040,
    sea_rise_cm_per_year: 10.0,
    max_flood_probability: 0.003,
    sections: [sample_section("North")],
  }

  text = report(study, [[0, 0, 0, 0, 0, 0, 0, 2, 2, 2, 2]], 10)
  expect text.lines()[0].ends_with("in 4 years, first in 2033.")
  expect printed_years(text) == [2030, 2033, 2034, 2035, 2036, 2037, 2040]
  expect text.count("OVER LIMIT") == 4
}

test "a study of one year has one row, though it's the first, the last, round and has a work" {
  study = Study { ..sample_study(), last_year: 2030 }
  expect printed_years(report(study, [[1], [1]], each(1, 10, 9999))) == [2030]
}

// North is weakest in the first year and the last, whose mark shows how wide the names' column is.
test "a row that's left out doesn't widen a column" {
  between = Section {
    ..sample_section("A very long name"),
    failure_curve: curve_of([(450, 0.005), (490, 0.005), (500, 0.0005)]),
  }

  study = Study {
    ..sample_study(),
    sea_rise_cm_per_year: 10.0,
    max_flood_probability: 0.008,
    sections: [sample_section("North"), between],
  }

  schedule: Schedule = List.filled(2, List.filled(6, 0))
  expect report(study, schedule).ends_with("North             OVER LIMIT\n")
  expect lines_under(report(study, schedule, 10), "Yearly risk") == [
    "Year  Flood probability  Expected damage  Weakest",
    "2030         1 in 1,000             1.00  North",
    "2035           1 in 100            10.00  North    OVER LIMIT",
  ]
}

// --- Odds

test "odds are exact for a round probability, and otherwise never understate it" {
  expect odds(0.0001) == "1 in 10,000"
  expect odds(0.00001) == "1 in 100,000"
  expect odds(0.0010001) == "1 in 999"
  expect odds(0.01) == "1 in 100"
  expect odds(0.6) == "1 in 1.66"
  expect odds(1.0) == "1 in 1.00"
  expect odds(each(0.0, 1e-300)) == "under 1 in 1,000,000,000,000"
}

test "odds within a trillionth of 1 in n are given as that, and any more risk shows" (seed: u32) {
  var rng = random.new(seed)
  for digits in 1..12 {
    count = 101 + rng.below(Int(10).pow(digits))
    for error in [-0.999e-12, 0.0, 0.999e-12] {
      expect odds((1.0 + error) / F64(count)) == "1 in {count.with_commas()}"
    }

    expect odds((1.0 + 1.001e-12) / F64(count)) == "1 in {(count - 1).with_commas()}"
  }
}

test "odds with decimals have the same margin" {
  for hundredths in 101..10_000 {
    figure = F64(hundredths) / 100.0
    expect odds((1.0 + 0.999e-12) / figure) == "1 in {figure.to_fixed(2)}"
    expect odds((1.0 + 1.001e-12) / figure) == "1 in {(figure - 0.01).to_fixed(2)}"
  }
}

test "the margin holds where odds gain decimals, and where they get too long to print" {
  expect odds(0.01 * (1.0 + 0.999e-12)) == "1 in 100"
  expect odds(0.01 * (1.0 + 1.001e-12)) == "1 in 99.99"
  expect odds(1e-12 * (1.0 + each(-0.999e-12, -1e-15, 0.0, 1e-15))) == "1 in 1,000,000,000,000"
  expect odds(1e-12 * (1.0 - 1.001e-12)) == "under 1 in 1,000,000,000,000"
}
