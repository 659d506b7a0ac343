{
  "plane": {"left": -1.5, "right": 1.5, "bottom": 0, "top": 2.6},
  "lights": [
    {"name": "left", "position": [-1, 1.5, 2], "aim": {"pan": 30, "tilt": 0},
     "shape": {"type": "softbox", "width": 0.6, "height": 0.6},
     "output": {"candela": 3000}, "power": "1/4"},
    {"name": "right", "position": [1, 1.5, 2], "aim": {"pan": -30, "tilt": 0},
     "shape": {"type": "softbox", "width": 0.6, "height": 0.6},
     "output": {"candela": 3000}, "power": "1/4"},
    {"name": "spare", "position": [0, 1.5, -1], "aim": {"pan": 0, "tilt": 0},
     "shape": {"type": "strobe", "diameter": 0.2},
     "output": {"candela": 3000}, "power": "1/2"}
  ],
  "points": [
    {"name": "label", "position": [0, 1.5, 0.3], "want": "f/4+1/3"}
  ]
}
