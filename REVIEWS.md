# Reviews

## 2027-01-08, at 7df78d1
One bug, in how cheap the schedule is. I found no wrong verdict, broken building rule, wrong figure
or panic, and no bug in `--every`.

### Bug: with raises decided in two years, it buys a needless third work, for 28% more
Input:

    {"first_year": 2030, "last_year": 2100, "sea_rise_cm_per_year": 0.5, "flood_damage": 20000,
     "economic_growth_percent": 1, "discount_rate_percent": 7, "max_flood_probability": 0.01,
     "step_cm": 10, "min_years_between_raises": 5, "setup_cost": 250, "sections": [
      {"name": "North", "height_cm": 500, "max_height_cm": 650, "cost_per_cm": 0.2, "fixed_cost": 20,
       "failure_curve": [{"height_cm": 500, "probability": 0.0014}, {"height_cm": 540, "probability": 0.00014}],
       "decided_raises": [{"year": 2035, "raise_cm": 40}]},
      {"name": "South", "height_cm": 500, "max_height_cm": 650, "cost_per_cm": 0.2, "fixed_cost": 20,
       "failure_curve": [{"height_cm": 500, "probability": 0.0014}, {"height_cm": 540, "probability": 0.00014}],
       "decided_raises": [{"year": 2044, "raise_cm": 40}]}]}

**The right answer** costs 493.74 or less. Each section joins the other's decided work, whose setup
is paid anyway: South +50 in 2035, and North +50 in 2044. That keeps every rule and the limit. The
program itself prints just that schedule and total once `"first_open_year": 2031` is added, which
only takes choices away.

**The program** adds a joint work in 2030, of +70 for each, and leaves both decided raises to pay for
a setup alone. Its total is 630.78, which is 27.8% more, and construction is 624.02 against 339.05.

README.md says that the search may miss, with no bound. I count this all the same. Sharing setups is
what SPEC.md asks the search to try, the ring has only two sections, and an analyst would see the
better plan by eye. NOTES.md allows a miss "so long as README.md says how far it has missed", and the
worst there is 7.12%, or 0.37% for two sections with dear setups.

It isn't one freak. I drew 10,000 rings of two sections, each with one decided raise, in different
years that are more than the gap apart, and with a setup of 25, 100 or 250. Against the best plan
that builds only in those two years, 454 were over 1% dearer, and 216 over 7.12%. The worst for each
setup was 13.9%, 26.4% and 30.9%.

### For the owner to decide
- **Should a curve with a flat first stretch be refused, or warned of?** As README.md says, a curve
  goes on past its ends, so no sea can then make the dike weaker than its first point. Take
  examples/polder.json with `flood_damage` 100, a sea rise of 2 cm a year, and one section of 500 cm,
  capped at 800, at 1 per cm, whose curve is 0.001 at 500, 0.001 at 520 and 0.0001 at 600. The report
  says "Acceptable" and "No section is raised", with 1 in 1,000 after 240 cm of sea. Without the point
  at 520, it builds six raises. No report says when it has gone beyond a curve's points.
- **Should `--every` keep the years that are over the limit?** This is NOTES.md's open question, and
  the program departs from the ticket here. With the old harbor capped at 610, the example has 85
  lines at `--every 25`, and 56 of them are marked rows. Nothing in them is wrong.

### What I tried
- 117,000 generated studies against a separate model: up to 6 sections and 120 years, with ties, flat
  curves, negative rates, years 0 and 9999, and past and decided raises. It checked the calendar, the
  costs, the caps, the periods, each yearly row, the sections that the verdict names, the free hand,
  the exit code, and `--every`. All agreed.
- 23,000 acceptable rings of 2 to 6 sections, each against itself with a tighter rule or with its
  sections reversed. 36 then came out over 1% cheaper, and the worst, a miss of 12.3%, led to the bug.
  The order of the sections alone changed one total by 3.4%.
- Odd, missing and repeated values of N. Studies that were cut short, doubled, linked or piped, or had
  a byte-order mark, a repeated key, extreme numbers or odd names. The report piped back in, and full
  or closed output. Each got a report, or else a message with the right exit code.
- Size. Both examples take a second or less in steps of 1 cm, or up to the year 9999. 100 sections
  over 121 years take 6 seconds, or 31 with decided raises. README.md's slow case, with no cost per
  centimeter, takes the 90 seconds that it says.
- Each thing that README.md calls proved, against its claims. Two said a little too much. The claims
  on exit codes leave out every refused command line, and not just `--help`. They also start from the
  study as it was decoded, so that it's "the given study" is only tested.

## 2027-01-08, at 43bfa3a
A second review of the same code. Two more bugs, both in which schedule is chosen, and both narrow.
I saw no panic, and nothing that calls a verdict into doubt. The bug above is still open.

### Bug: with a long gap, one section waits 15 years for the other's work, for 22% more
Input, which has no past or decided raise, and no setup cost:

    {"first_year": 2030, "last_year": 2080, "sea_rise_cm_per_year": 1.5, "flood_damage": 20000,
     "economic_growth_percent": 3, "discount_rate_percent": 7, "max_flood_probability": 0.01,
     "step_cm": 10, "min_years_between_raises": 30, "sections": [
      {"name": "Bank", "height_cm": 500, "max_height_cm": 800, "cost_per_cm": 0.1, "fixed_cost": 5,
       "cost_growth_percent_per_cm": 1,
       "failure_curve": [{"height_cm": 500, "probability": 0.005}, {"height_cm": 530, "probability": 0.0005}]},
      {"name": "Quay", "height_cm": 500, "max_height_cm": 550, "cost_per_cm": 1, "fixed_cost": 100,
       "failure_curve": [{"height_cm": 500, "probability": 0.0001}, {"height_cm": 540, "probability": 0.00001}]}]}

**The right answer** costs 159.97, by an exact solver: Bank +90 in 2030, Quay +50 in 2045, and Bank
+20 in 2060. Given that as a plan of my own, the program calls it acceptable, at that total. With the
gap at 40, which only takes choices away, it finds a plan of 161.86 by itself.

**The program** raises Bank +60 in 2030, and both +50 in 2060, though joining saves nothing here. Its
total is 195.55, which is 22.2% more, and the risk reaches 1 in 709 in 2059.

I count it because NOTES.md allows a miss "so long as README.md says how far it has missed", and for
two sections with gaps of 15 to 30, README.md's worst is 1.14%. But it's rare, and I found it by
searching for bad cases. Of 5,000 random rings with a cheap section, a dear one and a gap of 20 to 40,
4 missed by more than 1.14%, and the worst by 10.0%.

### Bug: a section with a lump-sum price is raised to its cap for nothing, and named as capped
Input: examples/polder.json with `last_year` 2060, `flood_damage` 120000, the sea wall's cap at 770,
the river bend's at 600, and the old harbor's at 1500 with a `cost_per_cm` of 0.

**The right answer** raises the old harbor by 20 cm, and names only the other two as capped. With its
cap at 630, the total of 462.58 and every year's risk are just the same, so no more height does any
good.

**The program** prints `Old harbor +890 610 -> 1500`, and lists it under "Sections that reach their
height cap". It does so at each cap that I tried: +140 at 750, and +9380 at 9999. The total is right,
so this is only a tie. I count it because no owner would pass on a calendar with 8.7 meters of needless
dike, and the list of caps points to one that holds nothing back.

### For the owner to decide
- **Should the report name every section that it leaves over the limit?** With the example's old
  harbor capped at 610, the verdict names only the harbor, from 2095. But that calendar also leaves
  the river bend over the limit from 2107, and the sea wall from 2127, and nothing says so. The ring's
  risk is right. Yet someone who mends the harbor another way, and keeps the calendar, is still over.
- **Should a generous cap be allowed to take minutes?** README.md warns of it only for a `cost_per_cm`
  of 0, but a curve that nearly levels off does it too. Take the example in steps of 1 cm, and give
  each curve one more point, 200 cm higher and with 0.9 of the probability. It takes 87 seconds with
  caps of 9999, and 0.1 with caps of 1000, for the same total. For README.md's own case, with only the
  harbor at 0 and its cap at 99999, I stopped it after 200 seconds. An earlier ticket lets extreme
  studies be slow, so I don't count these.
- **Should small amounts get more decimals?** README.md allows any unit of money. In billions, the
  example's first work reads 0.03, 0.03 and 0.03, with a year's cost of 0.08.

### What I tried
The first review checked the report against a model, so I looked mostly at the search.
- 20,000 rings of 1 to 5 sections against an exact solver of my own, with bent curves, past raises and
  late opening. About 5,800 of them couldn't keep the limit. One missed by over 1%, at 3.5%, and none
  gave a total below the solver's. Of 6,500 more, cut into 4 to 12 parts, the worst missed by 5.9%.
- Changing 16 of the worst small rings a few round numbers at a time, to widen the miss. That gave the
  first bug. The other 15 ended between 0.4% and 9.3%.
- Changes that should never cost more. Entering some of the program's own raises as decided never did,
  in 2,500 rings. A finer step cost up to 0.6% more in 600, and a far higher cap up to 2.3% in 600.
- Nulls, quoted numbers, `720.0`, malformed decided raises, names that look alike or are wide, the
  largest gap and step, discount rates from -5% to a million, and 1,000 years. Each got a report, or
  a clear refusal.
- Up to 30 sections in steps of 1 cm, also opening late or never. The slowest took 7 seconds.
