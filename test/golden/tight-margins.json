{
  "name": "Trainer with tight margins",
  "wing": {
    "x": 260,
    "z": 40,
    "incidence": 1.5,
    "root_chord": 230,
    "section": { "cl_max": 1.15, "cl_min": -0.35, "zero_lift_angle": -3, "cm": -0.07, "cd": 0.016 },
    "panels": [
      { "span": 550, "tip_chord": 220, "dihedral": 3 },
      { "span": 450, "tip_chord": 140, "sweep": 45, "dihedral": 12, "twist": -1.5 }
    ]
  },
  "tail": {
    "x": 1020,
    "z": 70,
    "travel": { "min": -6, "max": 4 },
    "root_chord": 130,
    "section": { "cl_max": 0.7, "cl_min": -0.7, "cd": 0.014 },
    "panels": [{ "span": 270, "tip_chord": 90, "sweep": 30 }]
  },
  "masses": [
    { "name": "wing", "grams": 310, "x": 350 },
    { "name": "fuselage", "grams": 190, "x": 360 },
    { "name": "tail and fin", "grams": 48, "x": 1080 },
    { "name": "battery", "grams": 62, "x": 70 },
    { "name": "servos and receiver", "grams": 50, "x": 200 }
  ],
  "nose_weight_x": 35,
  "extra_drag_area": 1500,
  "speeds": [6, 8],
  "static_margin": { "min": 5, "max": 5.05 }
}
