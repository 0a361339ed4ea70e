// The choices that one round of dynamic programming has for a group of sections.
import ./schedule { Schedule }
import ./tables { Tables }

// A climb's time grows with the square of its rungs, so a group's ladder skips steps to stay near
// this many. Each section's own ladder still has every step.
const group_rungs = 300

// Each rung gives the added steps of every member. The first rung adds none, and no member is lower
// on a later rung, so any way up the ladder only ever raises sections.
pub data Ladder { members: List<Size>, rungs: List<List<Size>> }

// Returns the ladder with every height of one section that's worth trying.
pub fn Ladder.of_section(tables: Tables, at: Size) -> Ladder {
  heights = tables.sections[at].worth_trying + 1
  Ladder { members: [at], rungs: List.filled_by(heights, steps => [steps]) }
}

// Returns that ladder without some numbers of added steps. Every climb starts at 0, so that stays.
pub fn Ladder.skipping(tables: Tables, at: Size, skipped: [Int]) -> Ladder {
  var ladder = Ladder.of_section(tables, at)
  ladder.rungs.retain(rung => rung[0] == 0 or not skipped.has(rung[0]))
  ladder
}

// Returns the ladder that always raises whichever member is the weakest in `year`. A move along it
// is a joint work that brings the whole group up to one level of safety.
pub fn Ladder.weakest_first(tables: Tables, members: [Size], year: Size) -> Ladder {
  top_rung: List<Size> = members.map(at => tables.sections[at].worth_trying)
  var ladder = Ladder { members: copy members, rungs: [List.filled(members.size, 0)] }
  ladder.extend_to(tables, top_rung, year, top_rung.sum() / group_rungs + 1)
  ladder
}

// Returns a ladder like that, which also has a rung for every state that the schedule takes the
// group through. A climb can then keep some works as they are, and move, split or merge the others.
pub fn Ladder.through(tables: Tables, members: [Size], schedule: Schedule) -> Ladder {
  top_rung: List<Size> = members.map(at => tables.sections[at].worth_trying)
  stride = top_rung.sum() / group_rungs + 1
  last_year = tables.study.year_count() - 1
  var ladder = Ladder { members: copy members, rungs: [List.filled(members.size, 0)] }
  for year in 0..=last_year {
    goal: List<Size> = members.map(at => tables.sections[at].added(schedule[at], year))
    ladder.extend_to(tables, goal, year, stride)
  }

  ladder.extend_to(tables, top_rung, last_year, stride)
  ladder
}

// Adds a rung for every `stride` steps on the way to `goal`, and one for the goal itself.
fn Ladder.extend_to(edit self, tables: Tables, goal: [Size], year: Size, stride: Size) {
  var steps = copy @rungs[@rungs.size - 1]
  for remaining in reverse 0..goal.sum() - steps.sum() {
    steps[@weakest_below(tables, steps, goal, year)] += 1
    if remaining % stride == 0 { @rungs.push(steps) }
  }
}

fn Ladder.weakest_below(self, tables: Tables, steps: [Size], goal: [Size], year: Size) -> Size {
  var weakest: Size? = none, highest = -1.0
  for member, at in @members {
    probability = tables.sections[at].probability[steps[member]][year]
    if steps[member] < goal[member] and probability > highest {
      (weakest, highest) = (member, probability)
    }
  }

  weakest else panic("some member is below the goal")
}
