// The setups, lights and cameras that several modules' tests start from.
import ./exposure { Shutter }
import ./geometry { Coordinate, Disc, Length }
import ./setup { Light, Output, Setup }

// Three flashes, and three points that lie flat.
pub const portrait_json: Str = embed "../examples/portrait.json"

// A subject two meters in front of the plane, with a want at each point.
pub const face_json: Str = embed "../examples/face.json"

// One steady light, which gives 4,000 lux at the point. That's f/4 at ISO 100 and 1/100 s.
pub const lamp_json: Str = embed "../examples/lamp.json"

pub fn portrait() -> Setup { setup.parse(portrait_json) }
pub fn face() -> Setup { setup.parse(face_json) }
pub fn lamp() -> Setup { setup.parse(lamp_json) }

pub fn lamp_json_wanting(label: Str) -> Text {
  lamp_json.replace("[0, 0]", "[0, 0], \"want\": \"{label}\"")
}

// A setup file with these lights and points, which are JSON too.
pub fn setup_json(lights: [Str], points: [Str]) -> Text {
  """
    \{"plane": \{"left": -3, "right": 4, "bottom": -1, "top": 3},
     "lights": [{lights.join(", ")}],
     "points": [{points.join(", ")}]}
    """
}

// A small steady light, a meter from the plane at x = 0.
pub fn steady_lamp_json(candela: Int, power: Str) -> Text {
  """
    \{"name": "lamp", "position": [0, 0, 1], "output": \{"candela": {candela}}, "power": "{power}",
     "shape": \{"type": "strobe", "diameter": 0.01}}
    """
}

// A softbox of guide number 28, with the rest of its fields as JSON.
pub fn softbox_json(name: Str, fields: Str, width: F64 = 0.6, height: F64 = 0.9) -> Text {
  """
    \{"name": "{name}", {fields}, "output": \{"guide_number": 28},
     "shape": \{"type": "softbox", "width": {width}, "height": {height}}}
    """
}

// A light named "lamp" that faces the plane at full power. The usual one is small enough to take as
// a point.
pub fn strobe(position: [Coordinate; 3], output: Output, diameter: Length = 0.001) -> Light {
  Light { name: "lamp", position, shape: :strobe(Disc { diameter }), output }
}

pub fn shutter_speed(text: Str) -> Shutter { Shutter.read(text) else panic("it's a shutter speed") }
