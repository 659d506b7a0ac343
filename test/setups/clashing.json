{
  "plane": {"left": -1.5, "right": 1.5, "bottom": 0, "top": 2.6},
  "lights": [
    {"name": "key", "position": [-1.1, 2.1, 3.1], "aim": {"pan": 45, "tilt": -18},
     "shape": {"type": "softbox", "width": 0.6, "height": 0.9},
     "output": {"guide_number": 40}, "power": "1/8"},
    {"name": "fill", "position": [0.8, 1.6, 4.0], "aim": {"pan": -22, "tilt": 0},
     "shape": {"type": "softbox", "width": 0.9, "height": 0.9},
     "output": {"guide_number": 32}, "power": "1/16", "locked": true},
    {"name": "back", "position": [0, 0.9, 1.2], "aim": {"pan": 0, "tilt": 30},
     "shape": {"type": "strobe", "diameter": 0.18},
     "output": {"guide_number": 36}, "power": "1/8"}
  ],
  "points": [
    {"name": "lit cheek", "position": [-0.06, 1.6, 2], "facing": {"pan": -60}, "want": "f/11"},
    {"name": "backdrop", "position": [0, 1.6], "want": "f/2"},
    {"name": "shadow cheek", "position": [0.06, 1.6, 2], "facing": {"pan": 60}, "want": "f/8"},
    {"name": "nose", "position": [0, 1.6, 2.05]}
  ]
}
