# Reviews

## 2027-01-07, at 63c6fd1
Two bugs, both in settings near a lift limit. None in the nose weight's pieces.

### What I tried
- 600 drawn gliders with `nose_weight_piece`, many at ties, adding and taking out. Each count matched
  one worked in exact fractions, and each second table and chart matched the rebuilt glider's.
- 2,300 drawn tails, V-tails, canards and tandems on usual and coarse lattices, against finer ones. Also
  steps in the chord, dogteeth, winglets and pointed tips, and 323 cruises run again at the advised angle.
- 2,500 designs with fields at the ends of their ranges: no panic, NaN or negative sink rate.
- Files that are cut short, doubled, linked or piped, repeated and misplaced fields, odd numbers, and
  names that imitate the report.
- The finest lattice with 200 panels a surface and a cruise (25 s), 100,000 speeds (2 s) and 300,000
  masses (under 1 s).

### Bug 1: a printed throw stalls a SAFE glider
Input: examples/canard.json, with these in place of its own:

    in the tail:  "elevator": { "chord_percent": 20, "stabilizer_angle": 3 },
                  "travel": { "min": -15, "max": 15 }
    "masses": [{ "name": "all", "grams": 10.5, "x": 211 }],
    "speeds": [2.95, 3.2]

Right answer: a throw for 3.2 m/s that doesn't stall the glider, such as -0.64 mm. Rule 11 in NOTES.md
says that I'm never given a throw that stalls part of the wing, and rule 3 that a setting holds a steady
glide.

What it did: it says SAFE, with the stall at 2.95 m/s, and gives both speeds the same throw:

    Speed m/s  Body °  Elevator °  Throw mm     CL  Sink m/s  Glide ratio
         2.95    8.92       -4.11      -0.6  0.776      0.30          9.9
         3.20    7.58       -4.37      -0.6  0.660      0.33          9.5

On this 8.4 mm elevator, -0.6 mm is -4.096°, which is past the angle for the stall. So the throw for a
speed 8% above the stall flies the glider into it, and this is a canard whose wing stalls first. The
program agrees: build that deflection into the tail's section (`"zero_lift_angle": 2.252, "cm": 0.0458`),
and it says "No hands-off glide: wing past its cl_max."

The throw does follow the notes' rule on its digits, which keeps the limits "with the printed body
angle". But a builder sets only the elevator, and the body settles at an angle of its own. That rule came
from the owner's ticket, as rule 11 did, so the owner should know that they conflict.

### Bug 2: a coarse lattice gives settings at speeds that are past `cl_min`
Input: examples/trainer.json, with these in place of its own:

    in the wing:  "strips": 5, its section's "cl_min": -0.05, its outer panel's "twist": -4
    "masses": [{ "name": "all", "grams": 700, "x": 347 }],
    "speeds": [20, 21, 22, 23, 24, 25]

Right answer: "no trim: wing past its cl_min" from 21 m/s up, which is what 16, 66 and 264 strips all
give. SPEC.md says that a speed past the section's lift limit gets no setting, as does rule 2. README.md
says that the report is for the fine lattice if the two disagree.

What it did: it kept the 5 strips, with no word of warning, and gave settings at 21, 22, 23 and 24 m/s.
At 24 m/s, the wing's lowest cl on 100 strips is -0.062. The harm is small, and I only saw so wide a gap
with 6 strips or fewer and a `cl_min` of -0.1 to 0.

### For the owner to decide
These are gaps that README.md or NOTES.md names.
1. **A glider just behind its neutral point can be called stable.** examples/v-tail.json, with
   `"strips": 2` on the wing and one mass of 700 g at x = 351, is "TAIL-HEAVY: it's stable" and gets a
   trim table. With 16 or 264 strips it's UNSTABLE. That's within the 0.5% of the chord that's allowed,
   but SPEC.md says "always". Should a glider so close be judged on the fine lattice?
2. **Pieces that can't work are dropped without a word.** The trainer with 100 g pieces gets just the
   report that it gets with none: "add 45.1 g". A builder who rounds that up to one piece is nose-heavy.
   Should the line say that no count will do? This is the open question in NOTES.md.
3. **A cruise that's run again can be well off on the default lattice too.** You accepted this limit when
   it had only been seen on coarse lattices, with the stabilizer moved from -45°. One of my 323 had neither.
   This canard is told to set 8.21° for 10.5 m/s. With that `stabilizer_angle`, it gets the fine lattice
   and glides at 10.97 m/s, which is 4.5% off.

       { "name": "Canard", "nose_weight_x": 8, "speeds": [7],
         "masses": [{ "name": "all", "grams": 85.1, "x": 253.2 }],
         "wing": { "x": 274, "root_chord": 84.9, "incidence": 2.9,
           "section": { "cl_max": 0.93, "cl_min": -0.26, "zero_lift_angle": -3.8, "cm": -0.118 },
           "panels": [
             { "span": 197.7, "tip_chord": 53.1, "sweep": 15, "dihedral": 2.8, "twist": -0.9 },
             { "span": 204.3, "tip_chord": 48.9, "sweep": -6.2, "dihedral": 3.7, "twist": -1.2 }] },
         "tail": { "x": 24, "root_chord": 56, "travel": { "min": -25, "max": 15 },
           "elevator": { "chord_percent": 20, "stabilizer_angle": 2.9, "cruise_speed": 10.5 },
           "section": { "cl_max": 0.88, "cl_min": -0.75 },
           "panels": [{ "span": 85.5, "tip_chord": 43.4, "sweep": 3.2 },
                      { "span": 31, "tip_chord": 34.8, "sweep": 6.9 }] } }

4. **An unstable glider with no safe range isn't told how to become stable.** The trainer with a 40 g
   battery and a tail that's fixed (`travel` of 0 to 0), as on a free-flight model, is UNSTABLE, and is
   told "Nose weight: none helps without a safe range." Should it get the weight that reaches its margins?
