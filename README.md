# Dike raising schedule
This command is for an analyst who plans the upkeep of a ring dike, whose weakest section sets the
flood risk of the land inside. You describe the sections, the rise of the sea, the economy and the
highest flood probability that you accept. The program decides when and how much to raise each
section, and aims for the least construction cost plus expected flood damage.

## Planning a ring
From the top of this project, build the program and give it the example study,
[examples/polder.json](examples/polder.json):

    stet build -o tmp/dike
    tmp/dike examples/polder.json

It prints this report, whose last table goes on to 2150:

    Acceptable: the flood probability is within the limit of 1 in 1,000 in every year.

    Cost, discounted to 2030
    Construction           138.23
    Expected flood damage   77.46
    Total                  215.69
    Joint works save 41.42 in setup.

    Construction calendar
    Year  Work          Raise cm   Height cm   Cost  Year's cost
    2030  Joint setup                         25.00        82.18
            Sea wall         +30  720 -> 750  31.85
            River bend       +50  540 -> 590  25.33
    2062  Joint setup                         25.00       172.78
            Sea wall         +70  750 -> 820  65.94
            River bend       +60  590 -> 650  31.84
            Old harbor       +60  610 -> 670  50.00
    2110  Joint setup                         25.00       156.55
            Sea wall         +50  820 -> 870  56.68
            River bend       +50  650 -> 700  29.87
            Old harbor       +50  670 -> 720  45.00

    Sections that reach their height cap
    None.

    Weakest section
    Period     Section     Highest risk
    2030-2032  Sea wall      1 in 6,899
    2033-2061  Old harbor    1 in 2,833
    2062-2081  Sea wall     1 in 15,171
    2082       River bend   1 in 14,829
    2083-2109  Old harbor    1 in 6,490
    2110-2143  Sea wall     1 in 15,327
    2144       River bend   1 in 15,013
    2145-2150  Old harbor   1 in 12,559

    Yearly risk
    Year  Flood probability  Expected damage  Weakest
    2030         1 in 7,187             1.67  Sea wall
    2031         1 in 7,042             1.73  Sea wall
    ...

The first line is the verdict. In the calendar, the raises of one year are a *work*, and share one
setup cost. To plan your own ring, copy the example and change its fields, which are listed under
[The study](#the-study). Give `-` in place of the file to read the study from standard input.

The exit code is 0 for an acceptable schedule, 1 for one that breaks the limit, 2 for a study or a
command line that can't be used, and 3 for lost output. A pipe that its reader closes, as `head`
does, gives 141.

## What you can rely on
The verdict and the building rules are proved, which means that they hold for every study. The costs
are only tested, which means that they were right on many studies. Three things need your care:
- **The schedule may not be the cheapest.** It usually is, but it has cost up to 7.12% more in
  [our measurements](#how-far-it-has-missed), and nothing bounds the miss.
- **A failure curve that starts nearly flat can hide risk,** with no warning. So give
  [points as low as the sea will take the section](#flat-curves).
- **A very generous height cap can make a run take minutes.** So give each section
  [a real cap](#how-long-it-takes).

### What's proved
These hold with any `--every`, under the provisos that follow them.

**The verdict is right.**
- The report begins with "Acceptable" exactly when every section is within your limit in every year.
- Once the program starts to read a study, it exits with 0 or 1 only after printing the whole report.
  Then 0 means that the limit is kept, and 1 that it's broken.
- Every section that the calendar leaves over the limit is named, with its first such year.

**Saving money never costs you the limit.**
- If building as high and as soon as the rules allow would keep the limit, your schedule keeps it too.
  No schedule is ever higher than that one. So if any schedule can keep the limit, yours does, provided
  that a higher dike is never likelier to fail, which is only tested.
- The ring is over the limit only in years when some section is over it even at the most that it can
  be by then. In those years it's as safe as with every section at its most.

**The calendar can be built.**
- Heights never fall or pass their caps. A section's raises are whole steps, and are at least the
  minimum number of years apart, counting its decided raises and its `last_raised_year`.
- Every decided raise is there in its year and size, and no other raise comes before
  `first_open_year`. The check of past and decided raises objects to exactly the four things that are
  listed under [Works that are already decided](#works-that-are-already-decided).
- Each raise is listed once, in order of year, and each year's raises make one work.
- If any raise that the program chose were a step smaller, with the others the same size, some year's
  risk would be higher.

**The risks and the caps follow from your study.**
- Take a section's height in a year, less the sea's rise so far. The section is never counted as safer
  than a point of its curve above that height, or as likelier to fail than a point below it.
- No study gets a report if a section's present height, less the sea's rise, falls more than a
  thousandth of a centimeter below a curve that starts flat, under a probability of 1.
- Each year's risk is the highest of any section. The one named weakest is the first in the study that
  has that risk, to one part in a billion. Each period names its years' weakest section, and ends only
  when that changes or the study ends.
- A section is listed as capped, once, exactly when one more step would take it over its cap. It's
  listed with the first year in which that's so, and the height that it ends with.
- The yearly table has just the years listed under [A shorter yearly table](#a-shorter-yearly-table),
  once each and in order, so it hides no year that's over the limit. The text above it is the same
  with any `--every`.

### The proofs' provisos
- They start from the study as the program has read it, and take each probability as it's computed.
- They end at the values that the report is written from. Of the wording, they cover only whether it
  begins with "Acceptable", and that `--every` changes nothing above the yearly table.
- "Within the limit" and "as safe" allow [a margin of a trillionth](#the-limit).
- They don't show that the program finishes, or that it never crashes.
- Some rules hold because they're checked on every run. That goes for the study's own rules, such as
  its ranges. It also goes for each schedule that the search moves to, which has to pass a proved check
  of the building rules, and of the limit where that can be kept. Only the first schedule, and taking
  the needless steps out of the last, are proved outright to keep those. Only a bug could fail the
  check, and the program would then crash, with no report.

### What's only tested
Most of these are compared with a separate, plain model of the problem, on generated studies.
- **Reading your input.** Tests show that the program works with the command line and the values that
  you gave. They also cover exit codes 2 and 3 and their messages, and that a refused command line
  never exits with 0 or 1.
- **The costs.** That includes charging each work one setup, and the total with a free hand.
- **How cheap the schedule is.** The tests try every schedule of small rings, and use an exact solver
  for up to 120 years, gaps of up to 40, and rings cut into up to 32 parts. For one section, the gaps go
  past 60 years. It's also only tested that taking out needless steps never adds to the total or to a
  risk, beyond the margin.
- **The failure probability between and beyond a curve's points.** That a higher dike is never
  likelier to fail there is tried on curves from flat to sheer. Tests also show that a flat start is
  refused just when the sea takes the section below its first point, and no other curve is.
- **That rounding stays within the margin.** Studies in round numbers are compared with whole-number
  arithmetic, for the schedule, the verdict, the "Even at" lines, the OVER LIMIT marks and the odds. So
  are probabilities on sheer curves, at heights of up to a billion centimeters.
- **The printing.** Each part of the report is compared with the model, and each row that `--every`
  keeps with its row in the full table. That the lines under the verdict say nothing false, and come in
  the right order, is part of this.

## The study
A study is a JSON file like [examples/polder.json](examples/polder.json). Heights are whole
centimeters. Money is in any one unit, such as millions of euros, at constant prices.

| Field | Meaning |
|-|-|
| `first_year`, `last_year` | The years to plan, both included. Nothing later is counted, so late raises look less worthwhile than they are. |
| `sea_rise_cm_per_year` | Each centimeter of sea undoes a centimeter of dike. |
| `flood_damage` | What a flood would cost in the first year. |
| `economic_growth_percent` | How much that damage grows each year. |
| `discount_rate_percent` | The yearly rate at which costs and damage are discounted. |
| `max_flood_probability` | The limit for every year, such as 0.001 for 1 in 1,000. |
| `step_cm` | Every raise is a whole number of these steps. |
| `min_years_between_raises` | The least time between two raises of the same section. |
| `setup_cost` | Paid once in each year with works, however many sections join. The default is 0. |
| `first_open_year` | The earliest year for a raise that the program chooses. By default every year is open. |
| `sections` | A list of sections, with the fields below. |

| A section's field | Meaning |
|-|-|
| `name` | What the report calls it. |
| `height_cm`, `max_height_cm` | Its present height, and its cap. |
| `failure_curve` | Two or more points, each a `height_cm` and its yearly failure `probability` at the first year's sea level. The curve is exponential between points, and goes on past both ends, but see below if it starts flat. |
| `cost_per_cm` | The cost of each centimeter of a raise. |
| `fixed_cost` | The section's own cost for each raise. The default is 0. |
| `cost_growth_percent_per_cm` | How much dearer a whole raise gets for each centimeter that it ends above the present height. It compounds, and the default is 0. |
| `decided_raises` | Optional. Raises that are built as given, each a `year` and its `raise_cm`, in any order. |
| `last_raised_year` | Optional. The year of its last raise before the study, which `height_cm` already includes. It costs nothing, and counts toward the minimum gap. |

### Flat curves
**A curve that starts flat** can't say what happens below its first point. So a study is refused, with
the section's name, if a section's first two points have the same probability, under 1, and its present
height less the sea's rise is below the first point in any year. Exactly at that point is fine, and
raises don't count, even decided ones. To mend it, add a lower point.

**A start that's only nearly flat is still continued as given,** with no warning. The sea then hardly
weakens the section, and the risk may look far too low. So give points as low as the sea will take it.

## Works that are already decided
[examples/decided.json](examples/decided.json) is the same polder with three more lines. The study
has `"first_open_year": 2033`, the old harbor has `"last_raised_year": 2025`, and the sea wall has
`"decided_raises": [{"year": 2034, "raise_cm": 40}]`.

    tmp/dike examples/decided.json

    Acceptable: the flood probability is within the limit of 1 in 1,000 in every year.

    Cost, discounted to 2030
    Construction           132.20
    Expected flood damage  100.33
    Total                  232.52
    Joint works save 38.36 in setup.
    With a free hand the total would be 215.69, within the limit.

    Construction calendar
    Year  Work          Raise cm   Height cm   Cost  Year's cost
    2034  Joint setup                         25.00        89.32
            Sea wall         +40  720 -> 760  39.00               decided
            River bend       +50  540 -> 590  25.33
    2061  Joint setup                         25.00       165.46
    ...

A decided raise is built in exactly its year and size, even before `first_open_year`, and other
sections may share its setup. The program adds raises before, between and after the decided ones.
They keep the minimum gap on both sides, and leave room under the cap for those still to come. If
that holds a section below the height that the limit needs, the verdict names it, as in
`Even at 530 cm, the most it can be by then, North is over the limit in 2034.`

**To price and judge a plan of your own,** enter it as `decided_raises`, and put `first_open_year`
after `last_year`.

The "free hand" line gives the total and the verdict without `decided_raises` and `first_open_year`,
though with `last_raised_year`. If your schedule is acceptable and cheaper than that, the search has
missed, and the line gives your total. It has no say in the exit code.

A study is refused, with the section's name, for:
- a decided raise that's outside the study's years, or isn't a positive whole number of steps
- two raises of a section, past or decided, in the same year or closer than the minimum gap
- decided raises that together pass the cap
- a `last_raised_year` that isn't before `first_year`.

## The limit
A probability is over the limit only if it exceeds it by **more than a trillionth (1e-12) of the
limit**. So a dike that's exactly at the limit keeps it despite rounding, and 0.0010000000001 still
breaks a limit of 0.001. The margin is fixed, and the schedule, the report and the exit code all go
by it. In a year when no schedule can keep the limit, the ring is as safe as it can be, to the
same margin. Odds are rounded down, unless they're within that margin of the nearest figure.

Once one section holds the ring over the limit, it doesn't pay to keep the others within it. So every
section that the calendar leaves over the limit is named under the verdict, with its first such year.
With the example's old harbor capped at 610:

    NOT ACCEPTABLE: the flood probability is over the limit of 1 in 1,000 in 56 years, first in 2095.
    Even at its cap, Old harbor is over the limit in 2095.
    This calendar leaves Sea wall over the limit, first in 2127.
    This calendar leaves River bend over the limit, first in 2107.

Those lines follow the "Even at" lines, in the study's order. One is left out only if an "Even at"
line has the same section and year.

## A shorter yearly table
`--every N`, before or after the study, cuts the "Yearly risk" table down to:
- the study's first year and its last
- each calendar year that's a multiple of N, so from 2033, `--every 10` gives 2040 and not 2043
- each year in which a section is raised, whether the raise is decided or new, and the year before
- each year that's over the limit, so that the OVER LIMIT marks still agree with the verdict.

This takes the example's report from 159 lines to 48:

    tmp/dike --every 25 examples/polder.json

    ...
    Yearly risk
    Year  Flood probability  Expected damage  Weakest
    2030         1 in 7,187             1.67  Sea wall
    2050         1 in 3,971             4.32  Old harbor
    2061         1 in 2,833             7.36  Old harbor
    2062        1 in 22,383             0.95  Sea wall
    2075        1 in 17,153             1.56  Sea wall
    2100         1 in 8,556             4.89  Old harbor
    2109         1 in 6,490             7.57  Old harbor
    2110        1 in 30,116             1.66  Sea wall
    2125        1 in 22,155             2.95  Sea wall
    2150        1 in 12,559             8.13  Old harbor

Every year is still planned and costed, and the rest of the report and the exit code don't change.
So a period's highest risk may be from a year that has no row. N is a whole number from 1 to 9999,
and any other value, or none, is refused with exit code 2. The default is 1, which shows every year.

## How far it has missed
**The search may miss the cheapest schedule, and nothing bounds by how much.** This is how it did against an
exact solver on made-up rings. Those of eight or more are small rings with their sections cut into
equal parts, since other large ones are beyond that solver's reach. Other rings may do worse.
Every row was measured with the search as it is now. The first table's rings have nothing decided.

| Sections | Years | Minimum gap | Rings | Missed the cheapest | Worst miss seen |
|-|-|-|-|-|-|
| 1 | 150 | 30 | 200 | 0 | |
| 2 | 60 to 120 | 15 to 30 | 700 | 2 | 0.08% |
| 3 | 50 to 80 | 15 to 20 | 260 | 1 | 0.30% |
| 3 | 25 | none | 2,000 | 0 | |
| 4 | 20 | none | 3,000 | 4 | 0.66% |
| 8 | 60 | 15 | 100 | 0 | |
| 15 | 40 | 15 | 100 | 1 | 0.03% |
| 16 | 80 | 30 | 100 | 2 | 4.86% |

These rings each have at least one decided raise. About half of their sections have a recent raise,
and about half of the studies open late. In the last two rows, setups and fixed costs are ten times
as high, and floods cost ten times as much.

| Sections | Years | Minimum gap | Rings | Missed the cheapest | Worst miss seen |
|-|-|-|-|-|-|
| 1 | 150 | 30 | 200 | 0 | |
| 2 | 60 to 120 | 15 to 30 | 700 | 7 | 7.12% |
| 3 | 50 to 80 | 15 to 20 | 260 | 1 | 0.39% |
| 3 | 25 | none | 2,000 | 2 | 0.23% |
| 4 | 20 | none | 1,000 | 1 | 0.04% |
| 8 | 60 | 15 | 100 | 0 | |
| 15 | 40 | 15 | 100 | 1 | 0.13% |
| 16 | 80 | 30 | 100 | 3 | 1.09% |
| 2 | 80 | 15 | 500 | 12 | 0.29% |
| 8 | 80 | 15 | 200 | 15 | 0.62% |

Two kinds of ring are hard for the search. In the first, each section has a raise decided in a year
of its own, and the setup is often so dear that it pays to build only in those years. In the second, a
weak section that's cheap to raise stands beside a strong one that's dear, with a long gap and little
or no setup.

| Kind | Sections | Years | Minimum gap | Rings | Missed the cheapest | Worst miss seen |
|-|-|-|-|-|-|-|
| Decided in different years | 2 | 71 | 3 to 7 | 10,000 | 19 | 1.92% |
| Decided in different years | 3 | 71 | 3 to 7 | 600 | 3 | 0.55% |
| Decided in different years | 8 | 71 | 3 to 7 | 200 | 12 | 2.32% |
| Cheap beside dear | 2 | 41 to 65 | 20 to 40 | 10,000 | 14 | 0.94% |
| Cheap beside dear | 8 | 41 to 65 | 20 to 40 | 200 | 2 | 0.42% |

## How long it takes
For 300 years in steps of 10 cm, 20 sections take 2 seconds, and 100 take a minute. Years in which a
section can't be raised make the search longer, and the free hand takes a second search. With past or
decided raises on half of the sections, 20 took 6 seconds in place of 2, and 40 took 54 in place of 6.

**Very generous caps can be slow.** The time grows with the square of the steps that are worth trying.
They all are if `cost_per_cm` is 0, and very many are if a curve levels off, so that each step still
helps a little. So give such a section a real cap. With caps of 9,999 cm and steps of 1 cm, the
example takes 6 minutes if every `cost_per_cm` is 0, and over 3 if every curve nearly levels off.

## How it searches
Dynamic programming gives one section its cheapest schedule while the others keep theirs. The same
method tries joint works for the whole ring, for each pair of sections, for all but one, and for the
strongest and the weakest sections of each work, until nothing helps. If past or decided raises or
`first_open_year` close any year to a section, it also tries works that different sections do less
than the gap apart, and making each work a step larger or smaller.

Last, on any ring, it forces changes and lets the sections adapt. It lets sections build less than
the gap apart, and has all that can join a work replan together. It bars a work from its year and
those near it, and from its size. That's done for the first works, one more than there are sections,
and is repeated while it saves over 0.1%.

No raise that the program chooses has a needless step: one that it could do without, with the other
raises the same size, and neither the total nor any year's risk higher. So a section with a
`cost_per_cm` of 0 goes only as high as lowers the ring's risk. Decided raises stay as given.

## For a programmer
A change has to pass `stet prove --thorough`, and then `stet test --thorough --scripts`.
[NOTES.md](NOTES.md) has the rules that it must keep.

| In src/ | What's there |
|-|-|
| main | The command line and the exit codes. |
| study, curve | A study's types, and the arithmetic of heights, probabilities and costs. |
| reading, conflict | Reading a study, and refusing one. |
| schedule, reach, risk | The building rules, how high a section can get, and the limit. |
| search, moves, trim | The search's stages, its moves, and taking out needless steps. |
| climb, ladder, tables | The dynamic program that every move uses. |
| report, calendar, overrun, free_hand | The report, and the findings that it's written from. |
| cases/ | Tests of the whole command, by topic. |
| model.tests, samples.tests | The plain model, which calls none of the program's code, and the tests' studies. |

A module's own tests stand beside it, and the scripts in test/ run the built program.
