# Reviews

## 2027-01-08, at 7df78d1
One bug, in how cheap the schedule is. I found no wrong verdict, broken building rule, wrong figure
or panic, and no bug in `--every`.

### Bug: with raises decided in two years, it buys a needless third work, for 28% more
Input:

    {"first_year": 2030, "last_year": 2100, "sea_rise_cm_per_year": 0.5, "flood_damage": 20000,
     "economic_growth_percent": 1, "discount_rate_percent": 7, "max_flood_probability": 0.01,
     "step_cm": 10, "min_years_between_raises": 5, "setup_cost": 250, "sections": [
      {"name": "North", "height_cm": 500, "max_height_cm": 650, "cost_per_cm": 0.2, "fixed_cost": 20,
       "failure_curve": [{"height_cm": 500, "probability": 0.0014}, {"height_cm": 540, "probability": 0.00014}],
       "decided_raises": [{"year": 2035, "raise_cm": 40}]},
      {"name": "South", "height_cm": 500, "max_height_cm": 650, "cost_per_cm": 0.2, "fixed_cost": 20,
       "failure_curve": [{"height_cm": 500, "probability": 0.0014}, {"height_cm": 540, "probability": 0.00014}],
       "decided_raises": [{"year": 2044, "raise_cm": 40}]}]}

**The right answer** costs 493.74 or less. Each section joins the other's decided work, whose setup
is paid anyway: South +50 in 2035, and North +50 in 2044. That keeps every rule and the limit. The
program itself prints just that schedule and total once `"first_open_year": 2031` is added, which
only takes choices away.

**The program** adds a joint work in 2030, of +70 for each, and leaves both decided raises to pay for
a setup alone. Its total is 630.78, which is 27.8% more, and construction is 624.02 against 339.05.

README.md says that the search may miss, with no bound. I count this all the same. Sharing setups is
what SPEC.md asks the search to try, the ring has only two sections, and an analyst would see the
better plan by eye. NOTES.md allows a miss "so long as README.md says how far it has missed", and the
worst there is 7.12%, or 0.37% for two sections with dear setups.

It isn't one freak. I drew 10,000 rings of two sections, each with one decided raise, in different
years that are more than the gap apart, and with a setup of 25, 100 or 250. Against the best plan
that builds only in those two years, 454 were over 1% dearer, and 216 over 7.12%. The worst for each
setup was 13.9%, 26.4% and 30.9%.

### For the owner to decide
- **Should a curve with a flat first stretch be refused, or warned of?** As README.md says, a curve
  goes on past its ends, so no sea can then make the dike weaker than its first point. Take
  examples/polder.json with `flood_damage` 100, a sea rise of 2 cm a year, and one section of 500 cm,
  capped at 800, at 1 per cm, whose curve is 0.001 at 500, 0.001 at 520 and 0.0001 at 600. The report
  says "Acceptable" and "No section is raised", with 1 in 1,000 after 240 cm of sea. Without the point
  at 520, it builds six raises. No report says when it has gone beyond a curve's points.
- **Should `--every` keep the years that are over the limit?** This is NOTES.md's open question, and
  the program departs from the ticket here. With the old harbor capped at 610, the example has 85
  lines at `--every 25`, and 56 of them are marked rows. Nothing in them is wrong.

### What I tried
- 117,000 generated studies against a separate model: up to 6 sections and 120 years, with ties, flat
  curves, negative rates, years 0 and 9999, and past and decided raises. It checked the calendar, the
  costs, the caps, the periods, each yearly row, the sections that the verdict names, the free hand,
  the exit code, and `--every`. All agreed.
- 23,000 acceptable rings of 2 to 6 sections, each against itself with a tighter rule or with its
  sections reversed. 36 then came out over 1% cheaper, and the worst, a miss of 12.3%, led to the bug.
  The order of the sections alone changed one total by 3.4%.
- Odd, missing and repeated values of N. Studies that were cut short, doubled, linked or piped, or had
  a byte-order mark, a repeated key, extreme numbers or odd names. The report piped back in, and full
  or closed output. Each got a report, or else a message with the right exit code.
- Size. Both examples take a second or less in steps of 1 cm, or up to the year 9999. 100 sections
  over 121 years take 6 seconds, or 31 with decided raises. README.md's slow case, with no cost per
  centimeter, takes the 90 seconds that it says.
- Each thing that README.md calls proved, against its claims. Two said a little too much. The claims
  on exit codes leave out every refused command line, and not just `--help`. They also start from the
  study as it was decoded, so that it's "the given study" is only tested.
