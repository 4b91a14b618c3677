{
  "name": "Sheet-balsa canard",
  "wing": {
    "x": 230,
    "root_chord": 75,
    "section": { "cl_max": 0.75, "cl_min": -0.5, "cd": 0.035 },
    "panels": [{ "span": 200, "tip_chord": 50, "sweep": 30, "dihedral": 8 }]
  },
  "tail": {
    "x": 15,
    "z": -15,
    "travel": { "min": 0, "max": 7 },
    "root_chord": 42,
    "strips": 8,
    "section": { "cl_max": 0.75, "cl_min": -0.5, "cd": 0.04 },
    "panels": [{ "span": 80, "tip_chord": 34, "sweep": 6 }]
  },
  "masses": [
    { "name": "wing", "grams": 6.2, "x": 272 },
    { "name": "stick", "grams": 3.1, "x": 155 },
    { "name": "canard", "grams": 1.1, "x": 36 }
  ],
  "nose_weight_x": 5,
  "speeds": [3, 3.6, 4, 5, 7]
}
