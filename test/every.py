#!/usr/bin/env python3
# Runs the built program on the longest study, and compares shorter yearly tables with the full one.
import json
import os
import subprocess

# The limit is broken just before the first open year, and again near the end, at the cap.
study = {
    "first_year": 0,
    "last_year": 9999,
    "first_open_year": 1234,
    "sea_rise_cm_per_year": 0.05,
    "economic_growth_percent": 0,
    "discount_rate_percent": 0.1,
    "flood_damage": 100,
    "max_flood_probability": 0.001,
    "step_cm": 20,
    "min_years_between_raises": 30,
    "sections": [
        {
            "name": "North",
            "height_cm": 500,
            "max_height_cm": 920,
            "failure_curve": [
                {"height_cm": 500, "probability": 0.0001},
                {"height_cm": 560, "probability": 0.00001},
            ],
            "cost_per_cm": 1,
            "fixed_cost": 20,
            "decided_raises": [{"year": 4321, "raise_cm": 40}],
        }
    ],
}


def run(*options):
    command = [os.environ["PROGRAM"], "-", *options]
    done = subprocess.run(command, input=json.dumps(study), text=True, capture_output=True)
    assert done.returncode == 1, done.stderr
    above, table = done.stdout.split("Yearly risk\n")
    return above, table.splitlines()[1:]


above, rows = run()
works = [int(line.split()[0]) for line in above.splitlines() if "  Setup  " in line]
over = [year for year, row in enumerate(rows) if row.endswith("OVER LIMIT")]
assert len(rows) == 10000 and 4321 in works and len(works) > 3
assert f"in {len(over)} years, first in {over[0]}." in above

for interval in [1, 7, 1000, 9999]:
    years = {9999, *range(0, 10000, interval), *works, *(year - 1 for year in works), *over}
    assert run("--every", str(interval)) == (above, [rows[year] for year in sorted(years)]), interval
