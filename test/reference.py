#!/usr/bin/env python3
"""Checks the built program's reports on the examples against a second, plain vortex lattice.

This one shares only the small-angle theory. It has even strips, solves both halves with no use of
symmetry, and has the textbook's formula for a vortex, with no core. It takes each printed trim
setting, and checks that it carries the weight and leaves no moment about the balance point, at sea
level and in thinner air. The V-tail and the canard are also tried with an elevator.
"""
import json
import math
import os
import pathlib
import re
import subprocess

ROWS = 4
FAR = 1e7


def minus(a, b):
    return [p - q for p, q in zip(a, b)]


def dot(a, b):
    return sum(p * q for p, q in zip(a, b))


def segment(a, b, point):
    r1, r2 = minus(point, a), minus(point, b)
    cross = [r1[i - 2] * r2[i - 1] - r1[i - 1] * r2[i - 2] for i in range(3)]
    if dot(cross, cross) < 1e-12:
        return [0, 0, 0]
    along = minus(b, a)
    reach = dot(along, r1) / math.sqrt(dot(r1, r1)) - dot(along, r2) / math.sqrt(dot(r2, r2))
    return [c * reach / (4 * math.pi * dot(cross, cross)) for c in cross]


def wash(source, target):
    a, b = source["ends"]
    path = [[FAR, a[1], a[2]], a, b, [FAR, b[1], b[2]]]
    return sum(dot(segment(p, q, target["control"]), target["normal"]) for p, q in zip(path, path[1:]))


def flap(elevator):
    """Returns how far a degree of elevator lowers the zero-lift angle, in degrees, and the cm."""
    t = math.acos(elevator["chord_percent"] / 50 - 1)
    return 1 - (t - math.sin(t)) / math.pi, math.radians(math.sin(t) * (1 - math.cos(t)) / 2)


def elements(surface, is_tail, strips):
    x, y, z, chord, twist = surface["x"], 0, surface.get("z", 0), surface["root_chord"], 0
    half_span = sum(panel["span"] for panel in surface["panels"])
    section = surface["section"]
    elevator = surface.get("elevator")
    incidence = elevator.get("stabilizer_angle", 0) if elevator else surface.get("incidence", 0)
    for panel in surface["panels"]:
        slope = math.radians(panel.get("dihedral", 0))
        per_tail, cm_drop = flap(elevator) if elevator else (is_tail * math.cos(slope), 0)
        dx, dy, dz = panel.get("sweep", 0), panel["span"] * math.cos(slope), panel["span"] * math.sin(slope)
        tip_chord, tip_twist = panel["tip_chord"], panel.get("twist", 0)
        count = round(strips * panel["span"] / half_span)
        # Even strips converge quickly only if they stop a quarter of a strip short of the tip.
        step = 1 / (count + 0.25 if panel is surface["panels"][-1] else count)

        def chord_at(t):
            return chord + t * (tip_chord - chord)

        def point(t, fraction, side):
            return [x + t * dx + fraction * chord_at(t), side * (y + t * dy), z + t * dz]

        for strip in range(count):
            t = (strip + 0.5) * step
            local_twist = ((1 - t) * chord * twist + t * tip_chord * tip_twist) / chord_at(t)
            for side in (-1, 1):
                for row in range(ROWS):
                    ends = [point(t + end * step / 2, (row + 0.25) / ROWS, side) for end in (-side, side)]
                    yield {
                        "ends": ends,
                        "control": point(t, (row + 0.75) / ROWS, side),
                        "normal": [0, -side * math.sin(slope), math.cos(slope)],
                        "angle": local_twist - section.get("zero_lift_angle", 0)
                        + incidence * math.cos(slope),
                        "per_tail": per_tail,
                        "couple": [cm * chord_at(t) ** 2 * dy * step / ROWS for cm in (section.get("cm", 0), 0, -cm_drop)],
                    }
        x, y, z, chord, twist = x + dx, y + dy, z + dz, tip_chord, tip_twist


def solve(rows):
    for i in range(len(rows)):
        rows[i:] = sorted(rows[i:], key=lambda row: -abs(row[i]))
        pivot = [value / rows[i][i] for value in rows[i]]
        rows = [[a - row[i] * b for a, b in zip(row, pivot)] for row in rows]
        rows[i] = pivot
    return [row[len(rows):] for row in rows]


def check(name, design):
    mesh = [*elements(design["wing"], False, 20), *elements(design["tail"], True, 10)]
    strengths = solve([
        [wash(source, target) for source in mesh]
        + [-math.radians(angle) for angle in (target["angle"], target["normal"][2], target["per_tail"])]
        for target in mesh
    ])

    def forces(angles):
        """Returns the lift and the moment about x = 0, over dynamic pressure, in millimeters."""
        lift, moment = 0, sum(dot(element["couple"], angles) for element in mesh)
        for element, strength in zip(mesh, strengths):
            a, b = element["ends"]
            force = 2 * dot(strength, angles) * (b[1] - a[1])
            lift, moment = lift + force, moment - force * (a[0] + b[0]) / 2
        return lift, moment

    for air_density in (1.225, 0.95):
        check_report(name, {**design, "air_density": air_density}, forces)


def check_report(name, design, forces):
    def expect_near(what, got, wanted, tolerance):
        assert abs(got - wanted) <= tolerance, f"{name}: {what} is {got}, and not {wanted}"

    pathlib.Path(name).write_text(json.dumps(design))
    report = subprocess.run([os.environ["PROGRAM"], name], check=True, capture_output=True, encoding="utf-8").stdout
    area, chord = map(float, re.search(r"^Wing +\S+ +(\S+) +(\S+)", report, re.M).groups())
    lift, moment = forces([0, 1, 0])
    neutral = float(re.search(r"Neutral point: x = (\S+)", report)[1])
    expect_near("the neutral point", neutral, -moment / lift, 0.005 * chord)

    settings = 0
    for line in report.split("Lift along")[0].splitlines():
        if heading := re.search(r": (\S+) g, balancing at x = (\S+)", line):
            grams, center = map(float, heading.groups())
        elif re.fullmatch(r"( +-?[\d.]+){6,7}", line):
            speed, body, tail, *_, sink, _ = map(float, line.split())
            lift, moment = forces([1, body, tail])
            carried = grams * 0.00980665 * math.sqrt(1 - (sink / speed) ** 2)
            needed = carried / (0.5 * design["air_density"] * speed**2) * 1e6
            expect_near(f"CL at {speed}", lift / area / 1e4, needed / area / 1e4, 0.005)
            expect_near(f"Cm at {speed}", (moment + lift * center) / area / 1e4 / chord, 0, 0.004)
            settings += 1
    assert settings >= 3, f"{name} has only {settings} trim settings"


examples = sorted((pathlib.Path(__file__).resolve().parent.parent / "examples").glob("*.json"))
assert len(examples) >= 3
designs = {example.name: json.loads(example.read_text()) for example in examples}
for name in ("v-tail.json", "canard.json"):
    hinged = {"elevator": {"chord_percent": 30, "stabilizer_angle": 4}, "travel": {"min": -20, "max": 20}}
    designs[f"hinged-{name}"] = {**designs[name], "tail": {**designs[name]["tail"], **hinged}}
for name, design in designs.items():
    check(name, design)
