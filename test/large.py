#!/usr/bin/env python3
"""Prints the table of a very long train with the built program, and checks it with Python's own
fractions. A number on the command line is the count of shafts."""
import json
import os
import random
import subprocess
import sys
from fractions import Fraction

count = int(sys.argv[1]) if len(sys.argv) > 1 else 300
rng = random.Random(1)
shafts = [{"name": f"S{at}", "center": {"x": 150, "y": 150}, "gears": []} for at in range(count)]
shafts[0]["role"], shafts[-1]["role"] = "input", "output"
speeds = [Fraction(1)]
for at in range(1, count):
    driver, driven = shafts[at - 1], shafts[at]
    small, large = rng.randint(31, 45), rng.randint(46, 59)
    driver["gears"].append({"plane": at, "teeth": small, "tooth_size": 1})
    driven["gears"].append({"plane": at, "teeth": large, "tooth_size": 1})
    driven["center"]["x"] = driver["center"]["x"] + (small + large) / 2
    speeds.append(speeds[-1] * Fraction(-small, large))

# In the second setting, the train is broken in the middle.
middle = count // 2
shafts[middle]["gears"][0]["clutch"] = {"engaged_in": ["drive"]}
with open("long.json", "w") as file:
    housing = {"width": 100_000, "height": 300}
    settings = [{"name": "drive"}, {"name": "coast"}]
    json.dump({"housing": housing, "input_rpm": 1000, "shafts": shafts, "settings": settings}, file)

command = [os.environ["PROGRAM"], "long.json", "--table"]
table = subprocess.run(command, check=True, stdout=subprocess.PIPE, encoding="utf-8").stdout
_, ratios, _, rows, meshes, problems = table.split("\n\n")

ratio = 1 / speeds[-1]
assert ratios.splitlines()[1].split()[2] == f"{ratio.numerator}:{ratio.denominator}"
assert ratios.splitlines()[2].split() == ["coast", "neutral"]
expected = [[str(speed), str(speed) if at < middle else "idle"] for at, speed in enumerate(speeds)]
assert [row.split()[-2:] for row in rows.splitlines()[1:]] == expected
assert len(meshes.splitlines()[1:]) == count - 1
assert problems == "Nothing collides, and it all fits in 100000 × 300 mm.\n", problems
