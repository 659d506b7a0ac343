import ./geometry { Aim, Disc }
import ./setup { Light, Plane, Point }

// A small steady light, one meter from the plane unless it's told otherwise.
fn lamp(name: Str, candela: F64, z: F64 = 1.0, pan: F64 = 0.0) -> Light {
  Light {
    name,
    position: [0.0, 0.0, z],
    aim: Aim { pan },
    shape: :strobe(Disc { diameter: 0.001 }),
    output: :candela(candela),
  }
}

// Marks the points "a", "b" and so on along the x axis.
fn studio(lights: [Light], xs: [F64]) -> Setup {
  Setup {
    plane: Plane { left: -5.0, right: 5.0, bottom: -5.0, top: 5.0 },
    lights,
    points: List.filled_by(xs.size, i => Point { name: "abcd"[i..i + 1], position: [xs[i], 0.0] }),
  }
}

test "each point is metered, and each light's part is shown" {
  lights = [lamp("key", 7500.0), lamp("fill", 10_000.0, z: 2.0), lamp("rim", 9000.0, z: -1.0)]
  expect text(studio(lights, [0.0]), Camera {}) == """
    ISO 100, 1/125 s

    light  power  aimed at
    key    1/1    0.00, 0.00
    fill   1/1    0.00, 0.00
    rim    1/1    nothing: it's behind the plane

    #  point    lux    EV  f-stop  lit by
    1  a      10000  12.0  f/5.6   key 75%, fill 25%

    """
}

test "a point with no light has no exposure value" {
  expect text(studio([lamp("key", 1000.0, pan: 90.0)], [-1.0]), Camera {}) == """
    ISO 100, 1/125 s

    light  power  aimed at
    key    1/1    nothing: its axis misses the plane

    #  point  lux  EV  f-stop    lit by
    1  a        0   -  no light

    """
}

// At 45 degrees, the distance costs one stop and the two cosines cost another.
test "every pair of points has a ratio, with the brighter one first" {
  expect text(studio([lamp("key", 1000.0)], [1.0, 0.0, -1.0]), Camera {}).ends_with("""

    brighter  dimmer  stops  ratio
    b         a         2.0  4.0:1
    a         c         0.0  1.0:1
    b         c         2.0  4.0:1

    """)
}

test "there's no ratio to a point with no light" {
  expect text(studio([lamp("key", 1000.0, pan: 90.0)], [-1.0, 1.0]), Camera {})
    .ends_with("b         a           -      -\n")
}

test "any lights can be reported" (lights: List<Light>, iso: exposure.Iso) {
  named = lights.map(light => Light { ..light, name: "lamp" })  // A light may be called NaN.
  expect not text(studio(named, [0.0, -5.0, 0.001]), Camera { iso }).contains("NaN")
}

expect text(studio([], []), Camera { iso: 400 }) == "ISO 400, 1/125 s\n"

expect aimed_at(lamp("key", 1.0, z: 2.0, pan: -45.0).source(exposure.usual_shutter))
  == "-2.00, 0.00"

expect lux_text(0.001) == "<0.01"
expect lux_text(2.5) == "2.50"
expect fixed(-0.04, 1) == "0.0"
expect fixed(-0.06, 1) == "-0.1"
