{
  "plane": {"left": -1, "right": 1, "bottom": 0.5, "top": 2.5},
  "lights": [
    {"name": "key", "position": [-1, 1.8, 1.2], "aim": {"pan": 40, "tilt": -10},
     "shape": {"type": "softbox", "width": 0.6, "height": 0.9},
     "output": {"guide_number": 28}, "power": "1/4"},
    {"name": "fill", "position": [1.2, 1.6, 2], "aim": {"pan": -30},
     "shape": {"type": "strobe", "diameter": 0.18},
     "output": {"guide_number": 36}, "power": "1/32"}
  ],
  "points": [
    {"name": "face", "position": [0, 1.6]},
    {"name": "background", "position": [0.8, 2.2]}
  ]
}
