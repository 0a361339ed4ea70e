// Improves a schedule until none of its moves helps. The moves only propose schedules, and
// `Search.consider` decides, so the rules hold whatever a move does.
import ./climb { cheapest_climb }
import ./ladder { Ladder }
import ./risk { is_safe_enough, check_safety }
import ./schedule { Schedule, check_schedule, is_buildable }
import ./study { Study }
import ./tables { Tables, highest_schedule }

// A smaller share of the cost than this may be only rounding.
const least_gain = 1e-12

type Search { tables: read Tables, best: Schedule, cost: F64 }
  claim is_buildable(@tables.study, @best)
  claim is_safe_enough(@tables.study, @best)

// Returns the cheapest schedule that the search finds.
pub fn best_schedule(study: Study) -> Schedule {
  claim is_buildable(study, result)
  claim is_safe_enough(study, result)

  tables = Tables(study)
  start = highest_schedule(study)
  var search = Search { tables, cost: tables.cost(start), best: start }
  search.improve()
  search.best
}

fn Search.improve(edit self) {
  loop {
    cost_before = @cost
    @try_ladder(Ladder.weakest_first(@tables, List.filled_by(@best.size, at => at), 0))
    @replan_sections()
    if not (@cost < cost_before) { return }
  }
}

fn Search.consider(edit self, take proposal: Schedule) {
  if not check_schedule(@tables.study, proposal) { return }
  cost = @tables.cost(proposal)
  if cost < @cost * (1.0 - least_gain) and check_safety(@tables.study, proposal) {
    (@best, @cost) = (proposal, cost)
  }
}

fn Search.try_ladder(edit self, ladder: Ladder) {
  if cheapest_climb(@tables, @best, ladder) is some(climbed) { @consider(climbed) }
}

// Gives each section in turn its best schedule for what the others do.
fn Search.replan_sections(edit self) {
  for at in 0..@best.size { @try_ladder(Ladder.of_section(at, @tables.sections[at].top)) }
}
