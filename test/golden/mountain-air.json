{
  "name": "V-tail in mountain air",
  "wing": {
    "x": 240,
    "incidence": 1,
    "root_chord": 200,
    "section": { "cl_max": 1.05, "cl_min": -0.5, "zero_lift_angle": -2.2, "cm": -0.055, "cd": 0.011 },
    "panels": [{ "span": 750, "tip_chord": 120, "sweep": 70, "dihedral": 2, "twist": -2 }]
  },
  "tail": {
    "x": 860,
    "z": 25,
    "travel": { "min": -2.5, "max": 3 },
    "root_chord": 115,
    "strips": 10,
    "section": { "cl_max": 0.65, "cl_min": -0.65, "cd": 0.012 },
    "panels": [{ "span": 230, "tip_chord": 75, "sweep": 35, "dihedral": 35 }]
  },
  "masses": [
    { "name": "wing", "grams": 340, "x": 345 },
    { "name": "fuselage and tail", "grams": 230, "x": 470 },
    { "name": "radio", "grams": 130, "x": 130 }
  ],
  "nose_weight_x": 25,
  "extra_drag_area": 700,
  "speeds": [4, 5.125],
  "air_density": 0.9,
  "static_margin": { "min": 8, "max": 14 }
}
