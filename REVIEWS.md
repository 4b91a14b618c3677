# Reviews

## 2027-01-07, at 63c6fd1
Two bugs, both in settings near a lift limit. None in the nose weight's pieces.

### What I tried
- 600 drawn gliders with `nose_weight_piece`, many at ties, adding and taking out. Each count matched
  one worked in exact fractions, and each second table and chart matched the rebuilt glider's.
- 2,300 drawn tails, V-tails, canards and tandems on usual and coarse lattices, against finer ones. Also
  steps in the chord, dogteeth, winglets and pointed tips, and 323 cruises run again at the advised angle.
- 2,500 designs with fields at the ends of their ranges: no panic, NaN or negative sink rate.
- Files that are cut short, doubled, linked or piped, repeated and misplaced fields, odd numbers, and
  names that imitate the report.
- The finest lattice with 200 panels a surface and a cruise (25 s), 100,000 speeds (2 s) and 300,000
  masses (under 1 s).

### Bug 1: a printed throw stalls a SAFE glider
Input: examples/canard.json, with these in place of its own:

    in the tail:  "elevator": { "chord_percent": 20, "stabilizer_angle": 3 },
                  "travel": { "min": -15, "max": 15 }
    "masses": [{ "name": "all", "grams": 10.5, "x": 211 }],
    "speeds": [2.95, 3.2]

Right answer: a throw for 3.2 m/s that doesn't stall the glider, such as -0.64 mm. Rule 11 in NOTES.md
says that I'm never given a throw that stalls part of the wing, and rule 3 that a setting holds a steady
glide.

What it did: it says SAFE, with the stall at 2.95 m/s, and gives both speeds the same throw:

    Speed m/s  Body °  Elevator °  Throw mm     CL  Sink m/s  Glide ratio
         2.95    8.92       -4.11      -0.6  0.776      0.30          9.9
         3.20    7.58       -4.37      -0.6  0.660      0.33          9.5

On this 8.4 mm elevator, -0.6 mm is -4.096°, which is past the angle for the stall. So the throw for a
speed 8% above the stall flies the glider into it, and this is a canard whose wing stalls first. The
program agrees: build that deflection into the tail's section (`"zero_lift_angle": 2.252, "cm": 0.0458`),
and it says "No hands-off glide: wing past its cl_max."

The throw does follow the notes' rule on its digits, which keeps the limits "with the printed body
angle". But a builder sets only the elevator, and the body settles at an angle of its own. That rule came
from the owner's ticket, as rule 11 did, so the owner should know that they conflict.

### Bug 2: a coarse lattice gives settings at speeds that are past `cl_min`
Input: examples/trainer.json, with these in place of its own:

    in the wing:  "strips": 5, its section's "cl_min": -0.05, its outer panel's "twist": -4
    "masses": [{ "name": "all", "grams": 700, "x": 347 }],
    "speeds": [20, 21, 22, 23, 24, 25]

Right answer: "no trim: wing past its cl_min" from 21 m/s up, which is what 16, 66 and 264 strips all
give. SPEC.md says that a speed past the section's lift limit gets no setting, as does rule 2. README.md
says that the report is for the fine lattice if the two disagree.

What it did: it kept the 5 strips, with no word of warning, and gave settings at 21, 22, 23 and 24 m/s.
At 24 m/s, the wing's lowest cl on 100 strips is -0.062. The harm is small, and I only saw so wide a gap
with 6 strips or fewer and a `cl_min` of -0.1 to 0.

### For the owner to decide
These are gaps that README.md or NOTES.md names.
1. **A glider just behind its neutral point can be called stable.** examples/v-tail.json, with
   `"strips": 2` on the wing and one mass of 700 g at x = 351, is "TAIL-HEAVY: it's stable" and gets a
   trim table. With 16 or 264 strips it's UNSTABLE. That's within the 0.5% of the chord that's allowed,
   but SPEC.md says "always". Should a glider so close be judged on the fine lattice?
2. **Pieces that can't work are dropped without a word.** The trainer with 100 g pieces gets just the
   report that it gets with none: "add 45.1 g". A builder who rounds that up to one piece is nose-heavy.
   Should the line say that no count will do? This is the open question in NOTES.md.
3. **A cruise that's run again can be well off on the default lattice too.** You accepted this limit when
   it had only been seen on coarse lattices, with the stabilizer moved from -45°. One of my 323 had neither.
   This canard is told to set 8.21° for 10.5 m/s. With that `stabilizer_angle`, it gets the fine lattice
   and glides at 10.97 m/s, which is 4.5% off.

       { "name": "Canard", "nose_weight_x": 8, "speeds": [7],
         "masses": [{ "name": "all", "grams": 85.1, "x": 253.2 }],
         "wing": { "x": 274, "root_chord": 84.9, "incidence": 2.9,
           "section": { "cl_max": 0.93, "cl_min": -0.26, "zero_lift_angle": -3.8, "cm": -0.118 },
           "panels": [
             { "span": 197.7, "tip_chord": 53.1, "sweep": 15, "dihedral": 2.8, "twist": -0.9 },
             { "span": 204.3, "tip_chord": 48.9, "sweep": -6.2, "dihedral": 3.7, "twist": -1.2 }] },
         "tail": { "x": 24, "root_chord": 56, "travel": { "min": -25, "max": 15 },
           "elevator": { "chord_percent": 20, "stabilizer_angle": 2.9, "cruise_speed": 10.5 },
           "section": { "cl_max": 0.88, "cl_min": -0.75 },
           "panels": [{ "span": 85.5, "tip_chord": 43.4, "sweep": 3.2 },
                      { "span": 31, "tip_chord": 34.8, "sweep": 6.9 }] } }

4. **An unstable glider with no safe range isn't told how to become stable.** The trainer with a 40 g
   battery and a tail that's fixed (`travel` of 0 to 0), as on a free-flight model, is UNSTABLE, and is
   told "Nose weight: none helps without a safe range." Should it get the weight that reaches its margins?

## 2027-01-07, at 6e794a8
Three more bugs. The first two are near those above, but a cure for those alone could miss them. The
program hasn't changed since that review, so its bugs and questions are still open.

### What I tried
- 300 drawn gliders, each described again in other ways: the datum moved by up to 90 m, the dihedral
  turned over, the masses listed twice in air twice as dense, the panels split, and an all-moving tail
  swapped with the wing. Beyond a lattice's own error, only one safe range moved, by 0.1 mm.
- 900 drawn gliders with short travel, coarse tails or few rows, many of them nose-heavy, against the
  fine lattice. Also pointed and rounded tips on three of the examples.
- Flying wings, with the tail right behind the wing. One that's cut in two along its span has the whole
  wing's neutral point, within 0.6% of the chord. 500 outlines were checked for overlap in exact fractions.
- Setting the printed throws and shims, and running the design again to see how it flies.
- A byte order mark, CRLF, UTF-16, deep nesting, huge exponents, `null`s, odd file names and arguments.

### Bug 3: a printed throw puts the glider in a dive
Input: examples/elevator.json, as it is. Its first table has:

    Speed m/s  Body °  Elevator °  Throw mm     CL  Sink m/s  Glide ratio
        20.00   -3.42        3.62       2.1  0.061      6.80          2.8

Right answer: a throw that holds a glide, such as 2.05 mm, which gives 19.48 m/s. Rule 3 says that a trim
setting holds a steady glide.

What it did: it gave 2.1 mm, which is 3.705° on this elevator, and at which there's no upright glide at
any speed. The program agrees: build that deflection into the tail's section (`"zero_lift_angle": -2.256,
"cm": -0.042`), and it says "No hands-off glide: it dives."

That table is for a TAIL-HEAVY glider, but SAFE ones get such throws too. Take examples/canard.json, with:

    in the tail:  "elevator": { "chord_percent": 20, "stabilizer_angle": 1 },
                  "travel": { "min": -15, "max": 15 }
    "masses": [{ "name": "all", "grams": 10.5, "x": 209.5 }],
    "speeds": [8, 9]

It's told -0.2 mm for 8 m/s, which glides at 5.97 m/s, and -0.3 mm for 9 m/s, which dives.

These throws follow the notes' rule on digits, as bug 1's does. But no lift limit is near, and README.md
only warns of a rounded setting "near the stall".

### Bug 4: a coarse tail gives a nose-heavy glider settings below its stall speed
Input: examples/trainer.json, with these in place of its own:

    in the tail:  "strips": 2, "travel": { "min": -20, "max": 20 },
                  "panels": [{ "span": 270, "tip_chord": 30, "sweep": 70 }]
    "masses": [{ "name": "all", "grams": 700, "x": 270 }],
    "speeds": [5.9, 6, 6.2, 6.3]

Right answer: a stall at 6.26 m/s, and "no trim: tail past its cl_min" at the first three speeds, which
is what 16, 66 and 264 strips all give. SPEC.md and rule 2 say that such speeds get no setting.

What it did: it kept the 2 strips with no warning, put the stall at 5.90 m/s, and gave settings at all
four speeds. That's 13% off in CL, where the notes allow 2% at the design's own margins. This glider's
margin is 45%, and the harm is small: I saw nothing over 1.5% in speed on this tail with 3 or 4 strips.

### Bug 5: a tail that only touches the wing is sometimes refused as overlapping
Input: a flying wing, whose elevator is given as a tail that starts at the wing's trailing edge.

    { "name": "Plank", "nose_weight_x": -80, "speeds": [6, 8],
      "masses": [{ "name": "all", "grams": 400, "x": 40 }],
      "wing": { "x": 0, "root_chord": 200, "section": { "cl_max": 1, "cl_min": -0.8 },
        "panels": [{ "span": 750, "tip_chord": 200 }] },
      "tail": { "x": 200, "root_chord": 50, "section": { "cl_max": 1, "cl_min": -0.8 },
        "travel": { "min": -20, "max": 20 }, "panels": [{ "span": 200, "tip_chord": 50 }] } }

Right answer: a report. The wing ends at x = 200 and the tail begins there, so they don't overlap. With
a tail `span` of 199 or 201, it's SAFE, with its neutral point at 51.8 or 51.9 mm.

What it did: it exited with 2, and "the wing and the tail overlap, as seen from above". So it did for 9 of
400 such gliders, all in whole millimeters. Moving the tail 0.001 mm aft gets this one its report.

### For the owner to decide
These too are gaps that README.md or NOTES.md names.

5. **Following the cruise advice can take away the landing approach.** examples/elevator.json, with a
   `travel` of -5 to 5, a `cruise_speed` of 14 and one mass of 700 g at x = 335, is SAFE, and is told to set
   the stabilizer at 1.58°. Built so, it's NOSE-HEAVY, and its elevator no longer reaches 5.5 or 6 m/s.
   Should the line warn when its angle would leave the glider outside its safe range?
6. **The shim is much rougher than its angle.** On bug 3's canard at x = 211, with a `stabilizer_angle` of
   0 and a `cruise_speed` of 4, the shim of "about 0.3 mm" gives 4.30 m/s. The 1% holds only for the angle,
   but the shim is what a builder sets. Should it get more digits?
7. **A canard whose two surfaces stall almost together may not be warned.** examples/canard.json, with one
   mass of 10.5 g at x = 211.2, stalls on its canard with no warning. With 65 or 200 strips it stalls on
   its wing, at the same 2.95 m/s, and is warned. That's within the 2% that's allowed, but rule 9 says
   "always". Should a near tie be warned?
