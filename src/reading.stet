// Reads a study, and refuses one that can't be used. The rules that its types state, such as their
// ranges, are checked as it's decoded.
import json
import ./conflict { conflict_in, has_no_conflict }
import ./study { CalendarYear, Section, Study }

// Why a study is refused, in words for the analyst, and the section to name, if there is one.
pub type BadStudy { section: Text? = none, reason: Text }

pub fn BadStudy.message(self) -> Text {
  if @section is some(name) { "{name}: {@reason}" } else { @reason }
}

// The section is below a curve that starts flat, where no sea could make it any weaker, and yet it
// isn't sure to fail. The thousandth of a centimeter is for rounding.
spec fn is_below_flat_start(study: Study, section: Section, year: Int) -> Bool {
  first = section.failure_curve[0]
  first.probability < 1.0
    and first.probability == section.failure_curve[1].probability
    and study.sea_rise_cm_per_year * F64(year) > F64(section.height_cm - first.height_cm) + 0.001
}

pub fn read_study(source: [u8]) -> Study {
  claim if succeeds { has_no_conflict(result) }
  claim if succeeds {
    every section in result.sections {
      every year in 0..result.year_count() { not is_below_flat_start(result, section, year) }
    }
  }

  study = json.decode_strict<Study>(source, accepts_non_finite: false) catch e {
    fail BadStudy { section: owner_of_raises(source, e.path), reason: "{e}" }
  }

  for section in study.sections {
    if conflict_in(study, section) is some(reason) {
      fail BadStudy { section: section.name, reason }
    }
  }

  if not cost_ceiling(study).is_finite() {
    fail BadStudy { reason: "the amounts grow too large: check the rates, the years and the caps" }
  }

  for section in study.sections {
    if year_below_flat_start(study, section) is some(year) {
      fail flat_start(section, study.first_year + year)
    }
  }

  study
}

// Returns a section's name, if `path` leads into its past or decided raises. A raise of 12.5 cm
// can't even be decoded, but its refusal still has to name the section.
fn owner_of_raises(source: [u8], path: Str) -> Text? {
  (index, some(field)) = (try path.strip_prefix("sections[")).cut_text("].") else return none
  if field != "last_raised_year" and not field.starts_with("decided_raises") { return none }
  document = json.parse(source) catch _ { return none }
  "{try document.at("sections").item(try index.to_int()).at("name").as_text()}"
}

// No schedule costs more than a flood and a raise from bottom to cap in every year, with or without
// discounting. While that's finite, so is every sum that the program works out.
fn cost_ceiling(study: Study) -> F64 {
  var dearest_work = 0.0, ceiling = 0.0
  for section in study.sections {
    // Each section counts a setup, since the report also adds up those that joint works save.
    dearest_work += study.setup_cost + section.raise_cost(section.height_cm, section.max_height_cm)
  }

  for year in 0..study.year_count() {
    ceiling += (dearest_work + study.damage_in(year)) * (1.0 + study.discount(year))
  }

  ceiling
}

fn flat_start(section: Section, calendar_year: Int) -> BadStudy {
  first_cm = section.failure_curve[0].height_cm
  reason = "the failure curve starts flat at {first_cm} cm, and the present height less "
    + "the sea's rise is below that in {calendar_year}: add a lower point to the curve"
  BadStudy { section: section.name, reason }
}

// Returns the first year in which a section's present height, less the sea's rise, is below a curve
// that starts flat.
fn year_below_flat_start(study: Study, section: Section) -> Size? {
  claim if result is none {
    every year in 0..study.year_count() { not is_below_flat_start(study, section, year) }
  }

  (first, second) = (section.failure_curve[0], section.failure_curve[1])
  if first.probability != second.probability or first.probability == 1.0 { return none }
  for year in 0..study.year_count() {
    if rises_past(study.sea_rise_cm_per_year, year, section.height_cm - first.height_cm) {
      return year
    }
  }

  none
}

// A quotient rounds just as the given rate did. As a product, 50 years of 1.1 cm would pass 55.
fn rises_past(cm_per_year: F64, years: CalendarYear, room_cm: Int) -> Bool {
  require room_cm.abs() <= 1 << 32
  claim if cm_per_year * F64(years) > F64(room_cm) + 0.001 { result }

  room_cm < 0 or (years > 0 and cm_per_year > F64(room_cm) / F64(years))
}
