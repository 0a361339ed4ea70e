// What the analyst enters: the ring's sections, the outlook for sea and economy, and the rules for
// building. In the code, a `year` is counted from 0, which is the study's first year, and one such
// as 2030 is a `calendar_year`. The years that the analyst enters are all of the type CalendarYear.
import json { Json }
import unicode
import ./curve { Centimeters, Curve, Probability, PositiveProbability, probability_at }

pub type CalendarYear = Int where 0 <= it <= 9999
pub type Money = F64 where it >= 0.0, "can't be negative"
pub type Percent = F64 where it > -100.0, "must be above -100"
pub type Surcharge = F64 where it >= 0.0, "can't be negative"

// A line break in a name could pass for a line of the report.
pub type Name = Text
  where not unicode.trim(visible(it)).is_empty(), "can't be blank",
    not it.chars.any(letter => letter.is_unsafe_to_print()), "can't hold control characters"

fn visible(name: Str) -> Text {
  unicode.split_where(name, unicode.is_default_ignorable).join("")
}

// Like the other years that the analyst enters, this one isn't counted from the study's first.
pub data DecidedRaise is Json { year: CalendarYear, raise_cm: Centimeters }

pub data Section is Json {
  name: Name,
  height_cm: Centimeters,
  max_height_cm: Centimeters,
  failure_curve: Curve,
  cost_per_cm: Money,
  fixed_cost: Money = 0.0,
  cost_growth_percent_per_cm: Surcharge = 0.0,
  last_raised_year: CalendarYear? = none,
  decided_raises: List<DecidedRaise> = [],  // in any order
} where height_cm <= max_height_cm, "max_height_cm is below height_cm"

pub type Sections = List<Section>
  where it.size >= 1, "needs at least one section",
    has_distinct_names(it), "can't have two sections with the same name"

fn has_distinct_names(sections: [Section]) -> Bool {
  Set.of(sections.map(section => unicode.name_key(visible(section.name)))).size == sections.size
}

pub data Study is Json {
  first_year: CalendarYear,
  last_year: CalendarYear,
  sea_rise_cm_per_year: F64,
  economic_growth_percent: Percent,
  discount_rate_percent: Percent,
  flood_damage: Money,
  max_flood_probability: PositiveProbability,
  step_cm: Centimeters,
  min_years_between_raises: Int,
  setup_cost: Money = 0.0,
  first_open_year: CalendarYear = 0,
  sections: Sections,
}
  where first_year <= last_year, "last_year is before first_year",
    step_cm >= 1, "step_cm must be at least 1",
    min_years_between_raises >= 0, "min_years_between_raises can't be negative"

pub fn Study.year_count(self) -> Size {
  // Every claim about "each year" counts the years by this, so it mustn't leave out the last.
  claim @first_year + (result - 1) == @last_year

  @last_year - @first_year + 1
}

// Says whether one section can't be raised in both of these years.
pub fn Study.are_too_close(self, calendar_year: Int, other: Int) -> Bool {
  (calendar_year - other).abs() < max(@min_years_between_raises, 1)
}

pub fn Study.is_decided(self, section: Section, year: Size) -> Bool {
  section.decided_raises.any(raise => raise.year == @first_year + year)
}

// Returns how many whole steps fit between a section's present height and its cap.
pub fn Study.steps_to_cap(self, section: Section) -> Size {
  claim section.height_cm + result * @step_cm <= section.max_height_cm
  claim section.height_cm + (result + 1) * @step_cm > section.max_height_cm

  (section.max_height_cm - section.height_cm) / @step_cm
}

// Returns a section's height once it's `steps` above its present height.
pub fn Study.height_after(self, section: Section, steps: Size) -> Int {
  section.height_cm + steps * @step_cm
}

// A sea that's a centimeter higher acts as a dike that's a centimeter lower.
pub fn Study.failure_probability(
  self,
  section: Section,
  height_cm: Int,
  year: Size,
) -> Probability {
  probability_at(section.failure_curve, F64(height_cm), @sea_rise_cm_per_year * F64(year))
}

pub fn Study.probability_after(self, section: Section, steps: Size, year: Size) -> Probability {
  @failure_probability(section, @height_after(section, steps), year)
}

// Returns what a flood would cost in a year, before discounting.
pub fn Study.damage_in(self, year: Size) -> F64 {
  @flood_damage * compounded(@economic_growth_percent, year)
}

// Returns what one unit of money in a year is worth in the first year.
pub fn Study.discount(self, year: Size) -> F64 { compounded(@discount_rate_percent, -year) }

// Returns the cost of one raise, without the setup cost and before discounting.
pub fn Section.raise_cost(self, from_cm: Int, to_cm: Int) -> F64 {
  @base_cost(to_cm - from_cm) * @cost_factor(to_cm)
}

pub fn Section.base_cost(self, raise_cm: Int) -> F64 { @fixed_cost + @cost_per_cm * F64(raise_cm) }

// A higher dike needs a wider base, so the whole raise costs more the higher it ends.
pub fn Section.cost_factor(self, to_cm: Int) -> F64 {
  compounded(@cost_growth_percent_per_cm, to_cm - @height_cm)
}

fn compounded(percent: F64, times: Int) -> F64 { (1.0 + percent / 100.0).pow(F64(times)) }
