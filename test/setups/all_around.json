{
  "plane": {"left": -1.5, "right": 1.5, "bottom": 0, "top": 2.6},
  "lights": [
    {"name": "side", "position": [-1.2, 1.6, 1.5], "aim": {"pan": 90, "tilt": 0},
     "shape": {"type": "softbox", "width": 1, "height": 1},
     "output": {"candela": 2000}},
    {"name": "behind", "position": [0, 1.6, -0.5], "aim": {"pan": 180, "tilt": 0},
     "shape": {"type": "softbox", "width": 1, "height": 1},
     "output": {"candela": 2000}},
    {"name": "level", "position": [1, 1.6, 0], "aim": {"pan": -135, "tilt": 0},
     "shape": {"type": "softbox", "width": 1, "height": 1},
     "output": {"candela": 2000}},
    {"name": "poking", "position": [1.2, 1.6, 0.2], "aim": {"pan": -90, "tilt": 0},
     "shape": {"type": "softbox", "width": 1, "height": 1},
     "output": {"candela": 2000}}
  ],
  "points": [
    {"name": "nose", "position": [0, 1.6, 1.5]},
    {"name": "ear", "position": [0, 1.6, 1.5], "facing": {"pan": -90}},
    {"name": "nape", "position": [0, 1.6, 1.5], "facing": {"pan": 180}},
    {"name": "into the plane", "position": [0, 1.6], "facing": {"pan": 180}}
  ]
}
