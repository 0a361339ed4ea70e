#!/usr/bin/env python3
# Plans 12 sections for 300 years around past and decided raises, checks the printed calendar, and
# then enters that calendar as the analyst's own plan, which has to get the same report.
import json
import os
import random
import subprocess

GAP, FIRST_OPEN_YEAR = 15, 2035

with open(os.path.join(os.path.dirname(__file__), "../examples/polder.json")) as example:
    study = json.load(example)

rng = random.Random(1)
sections = []
for number in range(12):
    section = dict(study["sections"][number % 3], name=f"S{number}", max_height_cm=1200)
    section["height_cm"] += rng.randrange(-10, 30)
    if number % 4 < 2:
        section["last_raised_year"] = rng.randrange(2021, 2030)
    if number % 2 == 1:
        year = section.get("last_raised_year", 2015) + GAP + rng.randrange(5)
        section["decided_raises"] = [
            {"year": year + GAP + rng.randrange(60), "raise_cm": 20},
            {"year": year, "raise_cm": 40},
        ]
    sections.append(section)

study.update(
    last_year=2329, min_years_between_raises=GAP, first_open_year=FIRST_OPEN_YEAR, sections=sections
)


# S7 starts so low that it goes over the limit before it can be raised.
def report():
    command = [os.environ["PROGRAM"], "-"]
    run = subprocess.run(command, input=json.dumps(study), text=True, capture_output=True)
    assert run.returncode == 1 and "in 1 year, first in 2032.\nEven at 530 cm" in run.stdout
    return run.stdout


planned = report()
raises = {section["name"]: [] for section in sections}
for line in planned.split("\n\n")[2].splitlines()[2:]:
    if line[0].isdigit():
        year = int(line[:4])
    else:
        name, raise_cm, *rest = line.split()
        raises[name].append(({"year": year, "raise_cm": int(raise_cm)}, rest[-1] == "decided"))

for section in sections:
    built = raises[section["name"]]
    assert [work for work, marked in built if marked] == section.get("decided_raises", [])[::-1]
    assert min(work["year"] for work, marked in built if not marked) >= FIRST_OPEN_YEAR
    years = [section.get("last_raised_year", 0)] + [work["year"] for work, _ in built]
    assert all(later - earlier >= GAP for earlier, later in zip(years, years[1:])), years
    section["decided_raises"] = [work for work, _ in built]

study["first_open_year"] = 2330
own = report()
assert own.count("decided") == sum(map(len, raises.values()))
assert own.replace("decided", "").split() == planned.replace("decided", "").split()
