// What a study would come to if nothing were decided, and works could start at once.
import ./calendar { construction, raises }
import ./conflict { has_no_conflict }
import ./risk { is_acceptable, total_expected_damage, yearly_risks }
import ./schedule { Schedule, is_buildable }
import ./search { best_schedule }
import ./study { Section, Study }

pub data Outcome { total: F64, is_acceptable: Bool }

// Takes a study and its own schedule. Returns none if the study has a free hand already.
pub fn free_hand_outcome(study: Study, schedule: Schedule) -> Outcome? {
  proved require has_no_conflict(study), is_buildable(study, schedule)

  has_decided = study.sections.any(section => not section.decided_raises.is_empty())
  if not has_decided and study.first_open_year <= study.first_year { return none }

  free = with_free_hand(study)
  found = outcome(free, best_schedule(free))
  own = outcome(study, schedule)

  // A free hand could build `schedule` too, so if that's cheaper, the search has missed.
  if own.is_acceptable and own.total < found.total { own } else { found }
}

fn with_free_hand(study: Study) -> Study {
  claim if has_no_conflict(study) { has_no_conflict(result) }

  sections = study.sections.map(section => Section { ..section, decided_raises: [] })
  Study { ..study, first_open_year: study.first_year, sections }
}

fn outcome(study: Study, schedule: Schedule) -> Outcome {
  proved require is_buildable(study, schedule)

  built = construction(study, raises(study, schedule))
  damage = total_expected_damage(study, yearly_risks(study, schedule))
  Outcome { total: built.cost + damage, is_acceptable: is_acceptable(study, schedule) }
}
