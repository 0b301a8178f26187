{
  "grid_mm": 0.5,
  "material": {"name": "Ti-6Al-4V", "density_g_cm3": 4.43},
  "min_angle_degrees": 35,
  "cell": {
    "size": [8, 8, 8],
    "points": {
      "a": [0, 0, 0], "b": [8, 0, 0], "c": [8, 8, 0], "d": [0, 8, 0],
      "e": [0, 0, 8], "f": [8, 0, 8], "g": [8, 8, 8], "h": [0, 8, 8]
    },
    "struts": [["a", "g"], ["b", "h"], ["c", "e"], ["d", "f"], ["a", "e"]]
  },
  "shapes": {
    "cube": {"type": "box", "width": 32, "depth": 32, "height": 32},
    "puck": {"type": "cylinder", "diameter": 48, "height": 24}
  },
  "thickness_mm": {"even": [0.6], "taper": [0.9, 0.4]},
  "prune": true,
  "plate": {"size_mm": [250, 250, 300], "gap_mm": 5}
}
