{
  "name": "Trainer with a twisted wing",
  "wing": {
    "x": 260,
    "z": 40,
    "incidence": 1.5,
    "root_chord": 230,
    "section": { "cl_max": 0.5, "cl_min": -0.1, "zero_lift_angle": -3, "cm": -0.07, "cd": 0.016 },
    "panels": [
      { "span": 550, "tip_chord": 220, "dihedral": 3 },
      { "span": 450, "tip_chord": 140, "sweep": 45, "dihedral": 12, "twist": -20 }
    ]
  },
  "tail": {
    "x": 1020,
    "z": 70,
    "travel": { "min": -6, "max": 4 },
    "root_chord": 130,
    "section": { "cl_max": 0.7, "cl_min": -0.7, "cd": 0.014 },
    "panels": [{ "span": 270, "tip_chord": 90, "sweep": 30 }]
  },
  "masses": [{ "name": "all", "grams": 700, "x": 347 }],
  "nose_weight_x": 35,
  "extra_drag_area": 1500,
  "speeds": [7, 10, 14]
}
