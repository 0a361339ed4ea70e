// The report that the analyst reads.
import unicode
import ./calendar {
  Raise, capped_sections, capped_since, construction, final_height, is_in_order, raises,
  works_by_year, work_cost,
}
import ./conflict { has_no_conflict }
import ./curve { Probability }
import ./free_hand { free_hand_outcome }
import ./overrun { Overrun, overruns }
import ./risk {
  YearRisk, is_acceptable, is_over, is_within, keeps_limit, periods, total_expected_damage,
  yearly_risks,
}
import ./schedule { Schedule, is_buildable, is_raised_in, rises_in }
import ./study { Study }

const longest_odds = 1_000_000_000_000

// The calendar years that are multiples of this are the yearly table's round years.
pub type Interval = Int where 1 <= it <= 9999

pub fn report(study: Study, schedule: Schedule, interval: Interval = 1) -> Text {
  proved require has_no_conflict(study), is_buildable(study, schedule)
  claim result.starts_with("Acceptable") == keeps_limit(study, schedule)

  // All that's above the yearly table is the same for any interval.
  claim result.starts_with(findings(study, schedule, yearly_risks(study, schedule)))

  risks = yearly_risks(study, schedule)
  years = shown_years(study, schedule, risks, interval)
  "{findings(study, schedule, risks)}\n{risk_part(study, risks, years)}"
}

fn findings(study: Study, schedule: Schedule, risks: [YearRisk]) -> Text {
  proved require has_no_conflict(study), is_buildable(study, schedule)

  verdict = if is_acceptable(study, schedule) { "Acceptable" } else { "NOT ACCEPTABLE" }
  calendar = raises(study, schedule)
  parts = [
    limit_part(study, schedule, risks),
    cost_part(study, calendar, risks) + free_hand_line(study, schedule),
    calendar_part(study, calendar),
    cap_part(study, schedule),
    weakest_part(study, risks),
  ]
  "{verdict}: {parts.join("\n")}"
}

fn limit_part(study: Study, schedule: Schedule, risks: [YearRisk]) -> Text {
  limit = "the limit of {odds(study.max_flood_probability)}"
  first = risks.find_where(risk => risk.breaks_limit(study))
    else return "the flood probability is within {limit} in every year.\n"
  years = risks.count(risk => risk.breaks_limit(study)).with_noun("year", "years")
  "the flood probability is over {limit} in {years}, first in {study.first_year + first}.\n"
    + overruns(study, schedule).map(overrun => overrun_line(study, overrun)).join("")
}

fn overrun_line(study: Study, overrun: Overrun) -> Text {
  section = study.sections[overrun.section]
  year = study.first_year + overrun.year
  height: Text = match overrun.cause {
    :low_cap(last_step_cm) if last_step_cm == section.max_height_cm => "its cap"
    :low_cap(last_step_cm) => "{last_step_cm} cm, with no room for another step"
    :held_back(most_cm) => "{most_cm} cm, the most it can be by then"
    :left_low => return "This calendar leaves {section.name} over the limit, first in {year}.\n"
  }

  "Even at {height}, {section.name} is over the limit in {year}.\n"
}

fn cost_part(study: Study, calendar: [Raise], risks: [YearRisk]) -> Text {
  proved require is_in_order(calendar)

  built = construction(study, calendar)
  damage = total_expected_damage(study, risks)
  rows: List<List<Text>> = [
    ["Construction", money(built.cost)],
    ["Expected flood damage", money(damage)],
    ["Total", money(built.cost + damage)],
  ]
  var text =
    "Cost, discounted to {study.first_year}\n" + unicode.format_table(rows, [:left, :right])
  if built.setup_saved > 0.0 {
    text += "Joint works save {money(built.setup_saved)} in setup.\n"
  }

  text
}

fn free_hand_line(study: Study, schedule: Schedule) -> Text {
  proved require has_no_conflict(study), is_buildable(study, schedule)

  free = free_hand_outcome(study, schedule) else return ""
  side = if free.is_acceptable { "within" } else { "over" }
  "With a free hand the total would be {money(free.total)}, {side} the limit.\n"
}

fn calendar_part(study: Study, calendar: [Raise]) -> Text {
  proved require is_in_order(calendar)

  title = "Construction calendar\n"
  if calendar.is_empty() { return title + "No section is raised.\n" }
  var rows: List<List<Text>> = [["Year", "Work", "Raise cm", "Height cm", "Cost", "Year's cost"]]
  for work in works_by_year(calendar) {
    rows.push([
      "{study.first_year + work[0].year}",
      if work.size == 1 { "Setup" } else { "Joint setup" },
      "",
      "",
      money(study.setup_cost),
      money(work_cost(study, work)),
    ])
    for raise in work {
      section = study.sections[raise.section]
      var row: List<Text> = [
        "",
        "  {section.name}",
        "+{raise.to_cm - raise.from_cm}",
        "{raise.from_cm} -> {raise.to_cm}",
        money(raise.cost(study)),
      ]
      if study.is_decided(section, raise.year) { row += ["", "decided"] }
      rows.push(row)
    }
  }

  title + unicode.format_table(rows, [:left, :left, :right, :right, :right, :right])
}

fn cap_part(study: Study, schedule: Schedule) -> Text {
  proved require is_buildable(study, schedule)

  title = "Sections that reach their height cap\n"
  capped = capped_sections(study, schedule)
  if capped.is_empty() { return title + "None.\n" }
  var rows: List<List<Text>> = [["Section", "From", "Height cm", "Cap cm"]]
  for at in capped {
    section = study.sections[at]
    rows.push([
      section.name,
      "{study.first_year + capped_since(study, schedule, at)}",
      "{final_height(study, schedule, at)}",
      "{section.max_height_cm}",
    ])
  }

  title + unicode.format_table(rows, [:left, :left, :right, :right])
}

fn weakest_part(study: Study, risks: [YearRisk]) -> Text {
  var rows: List<List<Text>> = [["Period", "Section", "Highest risk"]]
  for period in periods(risks) {
    riskiest = risks[period.first..period.last + 1].max_by(risk => risk.probability)
      else panic("a period has a year")
    var years = "{study.first_year + period.first}"
    if period.last > period.first { years += "-{study.first_year + period.last}" }
    rows.push([years, study.sections[period.weakest].name, odds(riskiest.probability)])
  }

  "Weakest section\n" + unicode.format_table(rows, [:left, :left, :right])
}

spec fn is_asked_for(
  study: Study,
  schedule: Schedule,
  calendar_year: Int,
  interval: Interval,
) -> Bool {
  year = calendar_year - study.first_year
  calendar_year == study.first_year
    or calendar_year == study.last_year
    or calendar_year % interval == 0
    or any track in schedule { rises_in(track, year) or rises_in(track, year + 1) }
}

// Lists the years that have a row in the yearly table. One that's over the limit always has, or the
// marks would disagree with the verdict.
fn shown_years(
  study: Study,
  schedule: Schedule,
  risks: [YearRisk],
  interval: Interval,
) -> List<Size> {
  proved require is_buildable(study, schedule), risks.size == study.year_count()

  // No year that's over the limit is hidden.
  claim every year, risk in risks {
    if not is_within(risk.probability, study.max_flood_probability) { result.has(year) }
  }

  // Of the other years, just those that the analyst asked for are shown.
  claim every year, risk in risks {
    if is_within(risk.probability, study.max_flood_probability) {
      result.has(year) == is_asked_for(study, schedule, study.first_year + year, interval)
    }
  }

  // They're the study's years, in order, and none is there twice.
  claim every year in result { year < study.year_count() }
  claim every place in 1..result.size { result[place - 1] < result[place] }

  var shown = List<Size>()
  for year, risk in risks {
    if is_landmark(study, schedule, year, interval) or risk.breaks_limit(study) { shown.push(year) }
  }

  shown
}

// Says whether a year is the study's first or last, a round one, or that of a work or the one
// before.
fn is_landmark(study: Study, schedule: Schedule, year: Size, interval: Interval) -> Bool {
  year == 0
    or year == study.year_count() - 1
    or (study.first_year + year) % interval == 0
    or schedule.any(track => is_raised_in(track, year) or is_raised_in(track, year + 1))
}

fn risk_part(study: Study, risks: [YearRisk], years: [Size]) -> Text {
  var rows: List<List<Text>> = [["Year", "Flood probability", "Expected damage", "Weakest"]]
  for year in years {
    risk = risks[year]
    var row: List<Text> = [
      "{study.first_year + year}",
      odds(risk.probability),
      money(risk.probability * study.damage_in(year)),
      study.sections[risk.weakest].name,
    ]
    if risk.breaks_limit(study) { row.push("OVER LIMIT") }
    rows.push(row)
  }

  "Yearly risk\n" + unicode.format_table(rows, [:left, :right, :right, :left])
}

fn money(amount: F64) -> Text { amount.to_fixed(2).with_commas() }

// Writes a probability as "1 in 2,000", with two decimals if it's likelier than 1 in 100. The
// number is rounded down, so that a risk never looks smaller than it is, beyond the limit's margin.
fn odds(probability: Probability) -> Text {
  if is_over(1.0 / F64(longest_odds), probability) {
    return "under 1 in {longest_odds.with_commas()}"
  }

  (places, scale) = if is_over(probability, 0.01) { (2, 100.0) } else { (0, 1.0) }
  nearest = min((scale / probability).round(), F64(longest_odds))
  count = if is_over(probability, scale / nearest) { nearest - 1.0 } else { nearest }
  "1 in {(count / scale).to_fixed(places).with_commas()}"
}
