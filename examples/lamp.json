{
  "plane": {"left": -1, "right": 1, "bottom": -1, "top": 1},
  "lights": [
    {
      "name": "lamp",
      "position": [0, 0, 1],
      "shape": {"type": "strobe", "diameter": 0.01},
      "output": {"candela": 64000},
      "power": "1/16"
    }
  ],
  "points": [{"name": "face", "position": [0, 0]}]
}
