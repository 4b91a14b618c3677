{
  "name": "Barely stable trainer",
  "wing": {
    "x": 260,
    "z": 40,
    "incidence": 1.5,
    "root_chord": 230,
    "section": { "cl_max": 1.15, "cl_min": -0.35, "zero_lift_angle": -3, "cm": -0.07, "cd": 0.016 },
    "panels": [
      { "span": 550, "tip_chord": 220, "dihedral": 3 },
      { "span": 450, "tip_chord": 140, "sweep": 45, "dihedral": 12, "twist": -1.5 }
    ]
  },
  "tail": {
    "x": 1020,
    "z": 70,
    "elevator": { "chord_percent": 25, "stabilizer_angle": 2.32, "cruise_speed": 10 },
    "travel": { "min": -15, "max": 15 },
    "root_chord": 130,
    "section": { "cl_max": 0.7, "cl_min": -0.7, "cd": 0.014 },
    "panels": [{ "span": 270, "tip_chord": 90, "sweep": 30 }]
  },
  "masses": [{ "name": "all", "grams": 660, "x": 372.8 }],
  "nose_weight_x": 35,
  "extra_drag_area": 1500,
  "speeds": [7, 10]
}
