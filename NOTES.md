# Notes

## Open questions about the spec
None.

## Rules that must always hold
1. A schedule that's over my limit by more than a trillionth of it, in any year, is never called
   acceptable. Anything closer counts as equal, and is acceptable. The verdict, the marked years and
   the exit code always agree.
2. If any schedule that respects these rules can keep my limit, even by standing exactly at it, the
   one that I'm given does.
3. Every section that the calendar leaves over my limit is named under the verdict, with the first
   year in which it's over.
4. A section's height never falls, and never passes its cap. Every section that reaches its cap is
   named, and no other.
5. Raises come in whole steps. Any two raises of a section, whether past, decided or new, are at
   least the minimum years apart.
6. Every decided raise is in the calendar exactly as I gave it, even if that breaks my limit, and no
   other raise comes before `first_open_year`.
7. No raise that the program chooses has a needless step, which is one that it could do without, with
   the other raises the same size, and neither the total nor any year's risk higher.
8. The ring's risk in a year is that of its weakest section, and that's the section that is named.
9. The total is construction plus expected damage, discounted, and joint works pay for setup once.
10. `--every` only leaves rows out of the yearly table, and never that of a year that's over my limit.
    Each row that's shown says just what it says in the full table, and the rest of the report and the
    exit code are the same with any N.
11. No report rests on a flat first stretch, under a probability of 1, continued below its curve's
    first point.

## Other rules that a user would notice
- A raise protects from the start of its year, and can come in the first year. A section is raised
  at most once in a year, so nothing is added in the year of its decided raise, even with no gap.
- The schedule needn't be the very cheapest, so long as README.md says how far it has missed.
- A step that lowers no year's risk by more than a trillionth counts as needless, unless the limit
  needs it. If either of a section's raises could lose a step, the earlier one does.
- "The most it can be by then" is judged year by year, against the last whole step under the cap. So
  a section can get that line for one year, and the line about its cap for another.
- A decided raise is a number of centimeters, and not a height. After an added raise it starts
  higher, and is costed from there.
- In odds, figures under 100 have two decimals, and the longest is a trillion.
- A tie for weakest has no say in the verdict.
- A section that starts at its cap is named as capped from the first year.
- Only the report's cost summary is discounted. The calendar and the yearly damage aren't.
- Money has two decimals, whatever its unit.
- `--every` is refused if it's given twice.
- Sea rise, growth and the discount rate may be negative. Years run from 0 to 9999.
- A study is refused for an unknown field, for a curve on which a higher dike is likelier to fail,
  or for amounts that could overflow. It's also refused for a name that shows nothing, or for two
  that differ only in case, outer spaces or invisible characters.
