#!/usr/bin/env python3
"""Has the built program search about a million combinations, in the shapes that cost it most, with
up to ten shafts and ten settings. Each has to take under two seconds of the processor's time, even
in a housing so small that only the last offer is left, and is then taken."""
import json

from sessions import Session


def box(places, rows, wanted, output=-1):
    """Each row is a plane's (shaft, teeth) pairs. Shaft 0 is the input, and the module is 2."""
    shafts = [
        {"name": f"S{at}", "center": {"x": x + 20_000, "y": y + 20_000}, "gears": []}
        for at, (x, y) in enumerate(places)
    ]
    shafts[0]["role"], shafts[output]["role"] = "input", "output"
    for plane, row in enumerate(rows, 1):
        for at, teeth in row:
            shafts[at]["gears"].append({"plane": plane, "teeth": teeth, "tooth_size": 2})
    settings = [{"name": "1", "wanted_ratio": wanted}] + [{"name": f"{n}"} for n in range(2, 11)]
    housing = {"width": 100_000, "height": 100_000}
    return {"housing": housing, "input_rpm": 1000, "shafts": shafts, "settings": settings}


def in_line(gaps):
    return [(sum(gaps[:at]), 0) for at in range(len(gaps) + 1)]


def stages(gaps, wanted):
    rows = [[(at, 17), (at + 1, gap - 17)] for at, gap in enumerate(gaps)]
    return box(in_line(gaps), rows, wanted)


def ring(gaps):
    """Two ways of five stages go around a rectangle, and lock unless their ratios are equal."""
    top = in_line(gaps[:4])
    places = top + [(x, gaps[4]) for x, _ in reversed(top)]
    rows = []
    for (a, b), gap in zip([(9, 8), (8, 7), (7, 6), (6, 5), (0, 9)], gaps):
        rows.append([(a, 17), (b, gap - 17)])
    rows += [[(at, 17), (at + 1, gap - 17)] for at, gap in enumerate(gaps)]
    return box(places, rows, 1.234, output=5)


def neighbors():
    """Two rows of five gears share a plane, and a kept pair joins them."""
    top = in_line([1033] * 4)
    places = top + [(x, 1100) for x, _ in reversed(top)]
    design = box(places, [[(at, 516 + at % 2) for at in range(10)], [(4, 550), (5, 550)]], 3)
    design["shafts"][4]["gears"][1]["is_kept"] = True
    return design


def many_planes():
    """Nine stages, and a row of loose gears across all ten shafts on each of 40 more planes."""
    design = stages([38] * 6 + [37] * 3, 100)
    for plane in range(10, 50):
        for shaft, teeth in zip(design["shafts"], [19] * 7 + [18, 19, 18]):
            gear = {"plane": plane, "teeth": teeth, "tooth_size": 2, "clutch": {"engaged_in": []}}
            shaft["gears"].append(gear)
    return design


idler_rows = [[(at, 66), (at + 1, 67), (at + 2, 66)] for at in (0, 2, 4)]
side_by_side = [[(at % 9, 17), (at % 9 + 1, 18)] for at in range(19)]
cases = {
    "three stages": stages([133] * 3, 31.416),
    "nine stages": stages([38] * 6 + [37] * 3, 1.234),
    "ever nearer": stages([38] * 6 + [37] * 3, 0.001),
    "the most teeth": stages([10_017, 133], 0.001),
    "every ratio ties": box(in_line([133] * 6), idler_rows, 1),
    "a short loop": box(in_line([1033]), [[(0, 17), (1, 1016)]] * 2, 7),
    "a long loop": ring([37] * 3 + [36, 38]),
    "nineteen sets": box(in_line([35] * 9), side_by_side, 1.2),
    "two rows on a plane": neighbors(),
    "many planes": many_planes(),
}


def seconds_to_list(design, keys=b""):
    with open("box.json", "w") as file:
        json.dump(design, file)
    session = Session("box.json")
    session.press(b"w\r")
    session.wait_for("Enter take")
    session.press(keys + b"qq")
    code = session.wait_for_end()
    assert code == 0, code
    return session.seconds


def seconds_to_make_room(design):
    housing = {"width": 1, "height": 1}
    seconds = seconds_to_list({**design, "housing": housing}, b"\r")
    with open("box.json") as file:
        assert json.load(file)["housing"] != housing
    return seconds


for measure in seconds_to_list, seconds_to_make_room:
    times = {name: round(measure(design), 2) for name, design in cases.items()}
    print(times)
    assert max(times.values()) < 2
