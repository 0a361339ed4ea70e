// The choices that one round of dynamic programming has for a group of sections.

// Each rung gives the steps of every member. The first rung is the present heights, and no member
// is lower on a later rung, so any way up the ladder only ever raises sections.
pub data Ladder { members: List<Size>, rungs: List<List<Size>> }

// Returns the ladder with every height of one section.
pub fn Ladder.of_section(at: Size, top: Size) -> Ladder {
  Ladder { members: [at], rungs: List.filled_by(top + 1, steps => [steps]) }
}
