{
  "cameras": [
    {"name": "front", "width": 320, "height": 320, "pixels_per_mm": 40,
     "position": [150, 0, 0], "looks_at": [0, 0, 0], "up": [0, 0, 1]},
    {"name": "side", "width": 320, "height": 320, "pixels_per_mm": 40,
     "position": [0, -150, 0], "looks_at": [0, 0, 0], "up": [0, 0, 1]},
    {"name": "top", "width": 320, "height": 320, "pixels_per_mm": 40,
     "position": [0, 0, 150], "looks_at": [0, 0, 0], "up": [0, 1, 0]}
  ],
  "body": [
    {"center": [0.78, 0, 0.02], "radii": [0.27, 0.4, 0.33]},
    {"center": [0, 0, 0], "radii": [0.55, 0.42, 0.45]},
    {"center": [-1, 0, -0.12], "radii": [0.75, 0.38, 0.38]}
  ],
  "wing": {
    "hinge": [0.05, 0.33, 0.28],
    "stroke_plane": 45,
    "shape": [
      {"center": [0, 1.15, 0], "radii": [0.2, 1.2, 0.02]},
      {"center": [-0.28, 1.45, 0], "radii": [0.46, 0.95, 0.02]}
    ]
  },
  "limits": {
    "x": [-1.2, 1.2], "y": [-1.2, 1.2], "z": [-1.2, 1.2],
    "yaw": [-180, 180], "pitch": [0, 80], "roll": [-45, 45],
    "stroke": [-90, 90], "elevation": [-40, 40], "wing_pitch": [10, 170]
  }
}
