{
  "plane": {"left": -1.5, "right": 1.5, "bottom": 0.2, "top": 2.4},
  "lights": [
    {
      "name": "key",
      "position": [-0.8, 1.9, 0.7],
      "aim": {"pan": 50, "tilt": -15},
      "shape": {"type": "softbox", "width": 0.6, "height": 0.9},
      "output": {"guide_number": 28},
      "power": "1/8"
    },
    {
      "name": "fill",
      "position": [1.1, 1.5, 1.6],
      "aim": {"pan": -35},
      "shape": {"type": "softbox", "width": 0.9, "height": 0.9},
      "output": {"guide_number": 24},
      "power": "1/32+1/3"
    },
    {
      "name": "accent",
      "position": [1.1, 0.4, 0.35],
      "aim": {"pan": -20, "tilt": 40},
      "shape": {"type": "strobe", "diameter": 0.18},
      "output": {"guide_number": 36},
      "power": "1/128"
    }
  ],
  "points": [
    {"name": "left cheek", "position": [-0.08, 1.6]},
    {"name": "right cheek", "position": [0.08, 1.6]},
    {"name": "background", "position": [1.1, 2.0]}
  ]
}
