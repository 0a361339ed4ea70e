# Notes

## Open questions about the spec
- **May the limit allow for rounding?** It doesn't, since a broken limit must never pass. So round
  numbers can fail: with 0.01 at 500 cm and 0.001 at 550, a dike of 650 cm is exactly at a limit of
  0.00001, and is called over it. A curve point at that height avoids this. The alternative is to
  let a risk pass that's over by a billionth of the limit.
- **Must the schedule be the very cheapest?** The spec says both "minimizing" and "improves". The
  search only improves, and README.md says how far it has missed. An exact one suits only small rings.
- **What is a failure curve?** It's taken to be a table of crest heights and yearly failure
  probabilities at the first year's sea level. Two points give the usual exponential curve.
- **Which setup costs do joint works share?** The ring has one setup cost, paid once in each year
  with any works. A section's own fixed cost is never shared.
- **What if no schedule can keep the limit?** One is still printed, and called not acceptable. It
  keeps the limit in every year that it can, and in the others it's as safe as the caps allow.
- **When has a section reached its cap?** When one more whole step would take it over the cap.
- **What happens after the last year?** Nothing is counted, so late raises look less worthwhile
  than they are. A study should run well past the years that matter.

## Rules that must always hold
1. A schedule that breaks my flood probability limit in any year is never called acceptable.
2. If any schedule can keep my limit, the one that I'm given does.
3. A section's height never falls, and never passes its cap.
4. Raises come in whole steps, and two raises of a section are at least the minimum years apart.
5. The ring's risk in a year is that of its weakest section, and that's the section that is named.
6. Every section that reaches its cap is named, and no other.
7. The total is construction plus expected damage, discounted, and joint works pay for setup once.

## Other rules that a user would notice
- A raise protects from the start of its year, and can come in the first year. Raises made before
  the study don't count toward the minimum gap, and a section is raised at most once in a year.
- A probability that equals the limit is acceptable, unless rounding takes it over (see above).
- Odds such as "1 in 2,000" are rounded down, so that a risk never looks smaller than it is.
- If sections tie for weakest, to one part in a billion, the first one in the study is named.
- A section that starts at its cap is named as capped from the first year.
- Only the report's cost summary is discounted. The calendar and the yearly damage aren't.
- Sea rise, growth and the discount rate may be negative. Years run from 0 to 9999.
- A study is refused for an unknown field, for a curve on which a higher dike is likelier to fail,
  or for amounts that could overflow. It's also refused for a name that shows nothing, or for two
  that differ only in case, outer spaces or invisible characters.
