#!/usr/bin/env python3
# Runs the built program on 40 sections for 300 years, and checks the rules against what it prints.
import json
import os
import random
import re
import subprocess

YEARS, STEP, GAP, LIMIT, SEA_RISE = 300, 10, 15, 0.0005, 0.8

rng = random.Random(1)
sections = {}
for number in range(40):
    height, probability = rng.randrange(400, 800), 10 ** rng.uniform(-4, -2.7)
    sections[f"S{number}"] = {
        "name": f"S{number}",
        "height_cm": height,
        "max_height_cm": height + rng.randrange(400, 600),
        "failure_curve": [
            {"height_cm": height, "probability": probability},
            {"height_cm": height + rng.randrange(40, 130), "probability": probability / 10},
        ],
        "cost_per_cm": rng.uniform(0.1, 1.5),
        "fixed_cost": rng.uniform(1, 40),
    }

study = {
    "first_year": 2030,
    "last_year": 2029 + YEARS,
    "sea_rise_cm_per_year": SEA_RISE,
    "economic_growth_percent": 2,
    "discount_rate_percent": 4,
    "flood_damage": 300000,
    "max_flood_probability": LIMIT,
    "step_cm": STEP,
    "min_years_between_raises": GAP,
    "setup_cost": 30,
    "sections": list(sections.values()),
}
report = subprocess.run(
    [os.environ["PROGRAM"], "-"], input=json.dumps(study), text=True, capture_output=True, check=True
).stdout
verdict, _, calendar, caps, _, risks = (part.splitlines() for part in report.split("\n\n"))
assert verdict[0].startswith("Acceptable")

heights = {name: [section["height_cm"]] * YEARS for name, section in sections.items()}
last_raise = {}
for line in calendar[2:]:
    if line[0].isdigit():
        year = int(line[:4]) - 2030
        continue
    name, _, before, _, after, _ = line.split()
    before, after = int(before), int(after)
    assert before == heights[name][year] and before < after <= sections[name]["max_height_cm"], line
    assert (after - before) % STEP == 0 and year - last_raise.get(name, -GAP) >= GAP, line
    heights[name][year:] = [after] * (YEARS - year)
    last_raise[name] = year

capped = [name for name in sections if heights[name][-1] + STEP > sections[name]["max_height_cm"]]
assert capped and [line.split()[0] for line in caps[2:]] == capped


def probability(name, year):
    low, high = sections[name]["failure_curve"]
    above = heights[name][year] - SEA_RISE * year - low["height_cm"]
    return low["probability"] * 0.1 ** (above / (high["height_cm"] - low["height_cm"]))


assert len(risks[2:]) == YEARS
for year, line in enumerate(risks[2:]):
    odds, named = re.fullmatch(rf"{2030 + year} +1 in ([\d,]+) +[\d,.]+  (\w+)", line).groups()
    weakest = max(sections, key=lambda name: probability(name, year))
    assert named == weakest and probability(weakest, year) <= LIMIT, line
    assert int(odds.replace(",", "")) == int(1 / probability(weakest, year)), line
