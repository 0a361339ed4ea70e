// What the analyst enters: the ring's sections, the outlook for sea and economy, and the rules for
// building. In the code, a year is counted from 0, which is the study's first year.
import json { Json }
import unicode
import ./conflict { conflict_in, has_no_conflict }
import ./curve { Centimeters, Curve, Probability, PositiveProbability, probability_at }

pub type CalendarYear = Int where 0 <= it <= 9999
pub type Money = F64 where it >= 0.0, "can't be negative"
pub type Percent = F64 where it > -100.0, "must be above -100"
pub type Surcharge = F64 where it >= 0.0, "can't be negative"

// A line break in a name could pass for a line of the report.
pub type Name = Text
  where not unicode.trim(visible(it)).is_empty(), "can't be blank",
    not it.chars.any(letter => letter.is_unsafe_to_print()), "can't hold control characters"

// Like the other years that the analyst enters, this one isn't counted from the study's first.
pub data DecidedRaise is Json { year: CalendarYear, raise_cm: Centimeters }

pub data Section is Json {
  name: Name,
  height_cm: Centimeters,
  max_height_cm: Centimeters,
  failure_curve: Curve,
  cost_per_cm: Money,
  fixed_cost: Money = 0.0,
  cost_growth_percent_per_cm: Surcharge = 0.0,
  last_raised_year: CalendarYear? = none,
  decided_raises: List<DecidedRaise> = [],  // in any order
} where height_cm <= max_height_cm, "max_height_cm is below height_cm"

pub type Sections = List<Section>
  where it.size >= 1, "needs at least one section",
    has_distinct_names(it), "can't have two sections with the same name"

pub data Study is Json {
  first_year: CalendarYear,
  last_year: CalendarYear,
  sea_rise_cm_per_year: F64,
  economic_growth_percent: Percent,
  discount_rate_percent: Percent,
  flood_damage: Money,
  max_flood_probability: PositiveProbability,
  step_cm: Centimeters,
  min_years_between_raises: Int,
  setup_cost: Money = 0.0,
  first_open_year: CalendarYear = 0,
  sections: Sections,
}
  where first_year <= last_year, "last_year is before first_year",
    step_cm >= 1, "step_cm must be at least 1",
    min_years_between_raises >= 0, "min_years_between_raises can't be negative"

pub type BadStudy =
  | malformed(json.Error)
  | bad_raises(section: Text, reason: Text)
  | amounts_too_large
  | flat_start(section: Text, first_cm: Int, year: Int)

// The section is below a curve that starts flat, where no sea could make it any weaker, and yet it
// isn't sure to fail. The thousandth of a centimeter is for rounding.
spec fn is_below_flat_start(study: Study, section: Section, year: Int) -> Bool {
  first = section.failure_curve[0]
  first.probability < 1.0
    and first.probability == section.failure_curve[1].probability
    and study.sea_rise_cm_per_year * F64(year) > F64(section.height_cm - first.height_cm) + 0.001
}

pub fn read(source: [u8]) -> Study {
  claim if succeeds { has_no_conflict(result) }
  claim if succeeds {
    every section in result.sections {
      every year in 0..result.year_count() { not is_below_flat_start(result, section, year) }
    }
  }

  study = json.decode_strict<Study>(source, accepts_non_finite: false) catch e {
    if owner_of_raises(source, e.path) is some(name) { fail BadStudy.bad_raises(name, "{e}") }
    fail BadStudy.malformed(e)
  }

  for section in study.sections {
    if conflict_in(study, section) is some(reason) {
      fail BadStudy.bad_raises(section.name, reason)
    }
  }

  if not study.cost_ceiling().is_finite() { fail BadStudy.amounts_too_large }
  for section in study.sections {
    if year_below_flat_start(study, section) is some(year) {
      first_cm = section.failure_curve[0].height_cm
      fail BadStudy.flat_start(section.name, first_cm, study.first_year + year)
    }
  }

  study
}

// Returns the first year in which a section's present height, less the sea's rise, is below a curve
// that starts flat.
fn year_below_flat_start(study: Study, section: Section) -> Size? {
  claim if result is none {
    every year in 0..study.year_count() { not is_below_flat_start(study, section, year) }
  }

  (first, second) = (section.failure_curve[0], section.failure_curve[1])
  if first.probability != second.probability or first.probability == 1.0 { return none }
  for year in 0..study.year_count() {
    if rises_past(study.sea_rise_cm_per_year, year, section.height_cm - first.height_cm) {
      return year
    }
  }

  none
}

// A quotient rounds just as the given rate did. As a product, 50 years of 1.1 cm would pass 55.
fn rises_past(cm_per_year: F64, years: CalendarYear, room_cm: Int) -> Bool {
  require room_cm.abs() <= 1 << 32
  claim if cm_per_year * F64(years) > F64(room_cm) + 0.001 { result }

  room_cm < 0 or (years > 0 and cm_per_year > F64(room_cm) / F64(years))
}

// Returns a section's name, if `path` leads into its past or decided raises. A raise of 12.5 cm
// can't even be decoded, but its refusal still has to name the section.
fn owner_of_raises(source: [u8], path: Str) -> Text? {
  (index, some(field)) = (try path.strip_prefix("sections[")).cut_text("].") else return none
  if field != "last_raised_year" and not field.starts_with("decided_raises") { return none }
  document = json.parse(source) catch _ { return none }
  "{try document.at("sections").item(try index.to_int()).at("name").as_text()}"
}

fn visible(name: Str) -> Text {
  unicode.split_where(name, unicode.is_default_ignorable).join("")
}

fn has_distinct_names(sections: [Section]) -> Bool {
  Set.of(sections.map(section => unicode.name_key(visible(section.name)))).size == sections.size
}

pub fn Study.year_count(self) -> Size {
  // Every claim about "each year" counts the years by this, so it mustn't leave out the last.
  claim @first_year + (result - 1) == @last_year

  @last_year - @first_year + 1
}

// Says whether one section can't be raised in both of these years.
pub fn Study.are_too_close(self, year: Int, other: Int) -> Bool {
  (year - other).abs() < max(@min_years_between_raises, 1)
}

pub fn Study.is_decided(self, section: Section, year: Size) -> Bool {
  section.decided_raises.any(raise => raise.year == @first_year + year)
}

// Returns how many whole steps fit between a section's present height and its cap.
pub fn Study.steps_to_cap(self, section: Section) -> Size {
  claim section.height_cm + result * @step_cm <= section.max_height_cm
  claim section.height_cm + (result + 1) * @step_cm > section.max_height_cm

  (section.max_height_cm - section.height_cm) / @step_cm
}

// Returns a section's height once it's `steps` above its present height.
pub fn Study.height_after(self, section: Section, steps: Size) -> Int {
  section.height_cm + steps * @step_cm
}

// A sea that's a centimeter higher acts as a dike that's a centimeter lower.
pub fn Study.failure_probability(
  self,
  section: Section,
  height_cm: Int,
  year: Size,
) -> Probability {
  probability_at(section.failure_curve, F64(height_cm), @sea_rise_cm_per_year * F64(year))
}

pub fn Study.probability_after(self, section: Section, steps: Size, year: Size) -> Probability {
  @failure_probability(section, @height_after(section, steps), year)
}

// Returns what a flood would cost in a year, before discounting.
pub fn Study.damage_in(self, year: Size) -> F64 {
  @flood_damage * compounded(@economic_growth_percent, year)
}

// Returns what one unit of money in a year is worth in the first year.
pub fn Study.discount(self, year: Size) -> F64 { compounded(@discount_rate_percent, -year) }

// Returns the cost of one raise, without the setup cost and before discounting.
pub fn Section.raise_cost(self, from_cm: Int, to_cm: Int) -> F64 {
  @base_cost(to_cm - from_cm) * @cost_factor(to_cm)
}

pub fn Section.base_cost(self, raise_cm: Int) -> F64 { @fixed_cost + @cost_per_cm * F64(raise_cm) }

// A higher dike needs a wider base, so the whole raise costs more the higher it ends.
pub fn Section.cost_factor(self, to_cm: Int) -> F64 {
  compounded(@cost_growth_percent_per_cm, to_cm - @height_cm)
}

fn compounded(percent: F64, times: Int) -> F64 { (1.0 + percent / 100.0).pow(F64(times)) }

// No schedule costs more than a flood and a raise from bottom to cap in every year, with or without
// discounting. While that's finite, so is every sum that the program works out.
fn Study.cost_ceiling(self) -> F64 {
  var works = 0.0, ceiling = 0.0
  for section in @sections {
    // Each section counts a setup, since the report also adds up those that joint works save.
    works += @setup_cost + section.raise_cost(section.height_cm, section.max_height_cm)
  }

  for year in 0..@year_count() {
    ceiling += (works + @damage_in(year)) * (1.0 + @discount(year))
  }

  ceiling
}
