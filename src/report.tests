import ./f_stop
import ./geometry { Aim }
import ./power { Level, Power }
import ./samples { portrait, shutter_speed, strobe }
import ./setup { Light, Output, Plane, Point }

// A small steady light, one meter from the plane unless it's told otherwise.
fn lamp(name: Str, candela: F64, z: F64 = 1.0, pan: F64 = 0.0) -> Light {
  Light { ..strobe([0.0, 0.0, z], :candela(candela)), name, aim: Aim { pan } }
}

// Marks the points "a", "b" and so on along the x axis.
fn along_x_axis(lights: [Light], xs: [F64]) -> Setup {
  Setup {
    plane: Plane { left: -5.0, right: 5.0, bottom: -5.0, top: 5.0 },
    lights,
    points: List.filled_by(xs.size, i => Point { name: "abcd"[i..i + 1], position: [xs[i], 0.0] }),
  }
}

test "each point is metered, and each light's part is shown" {
  lights = [lamp("key", 7500.0), lamp("fill", 10_000.0, z: 2.0), lamp("rim", 9000.0, z: -1.0)]
  expect text(along_x_axis(lights, [0.0]), Camera {}) == """
    ISO 100, 1/125 s

    light  power  aimed at
    key    1/1    0.00, 0.00
    fill   1/1    0.00, 0.00
    rim    1/1    nothing: it's behind the plane

    #  point    lux    EV  f-stop  lit by
    1  a      10000  12.0  f/5.6   key 75%, fill 25%

    """
}

// A separate sum over 250,000 patches of each light gives the same lux and the same parts.
test "the portrait has the report that a sum over patches gives" {
  expect text(portrait(), Camera {}) == """
    ISO 100, 1/125 s

    light   power     aimed at
    key     1/8       0.03, 1.61
    fill    1/32+1/3  -0.02, 1.50
    accent  1/128     0.97, 0.71

    #  point          lux    EV  f-stop     lit by
    1  left cheek   17249  12.8  f/5.6+2/3  key 91%, fill 8%, accent <1%
    2  right cheek  13680  12.4  f/5.6+1/3  key 87%, fill 11%, accent 2%
    3  background    4327  10.8  f/2.8+2/3  key 53%, fill 43%, accent 5%

    brighter     dimmer       stops  ratio
    left cheek   right cheek    0.3  1.3:1
    left cheek   background     2.0  4.0:1
    right cheek  background     1.7  3.2:1

    """
}

test "a point with no light has no exposure value" {
  expect text(along_x_axis([lamp("key", 1000.0, pan: 90.0)], [-1.0]), Camera {}) == """
    ISO 100, 1/125 s

    light  power  aimed at
    key    1/1    nothing: its axis misses the plane

    #  point  lux  EV  f-stop    lit by
    1  a        0   -  no light

    """
}

// At 45 degrees, the distance costs one stop and the two cosines cost another.
test "every pair of points has a ratio, with the brighter one first" {
  expect text(along_x_axis([lamp("key", 1000.0)], [1.0, 0.0, -1.0]), Camera {}).ends_with("""

    brighter  dimmer  stops  ratio
    b         a         2.0  4.0:1
    a         c         0.0  1.0:1
    b         c         2.0  4.0:1

    """)
}

test "points swap places for a slight difference, but not for a rounding error" {
  lights = [lamp("key", 1000.0)]
  expect text(along_x_axis(lights, [0.03, 0.0]), Camera {})
    .ends_with("\nb         a         0.0  1.0:1\n")
  expect text(along_x_axis(lights, [1.0 + 1e-12, 1.0]), Camera {})
    .ends_with("\na         b         0.0  1.0:1\n")
}

test "there's no ratio to a point with no light" {
  expect text(along_x_axis([lamp("key", 1000.0, pan: 90.0)], [-1.0, 1.0]), Camera {})
    .ends_with("b         a           -      -\n")
}

test "a ratio that's too large for a float is given in stops alone" {
  lights = [lamp("key", 1000.0, pan: 90.0), lamp("glow", 1e-310)]
  expect text(along_x_axis(lights, [1.0, -1.0]), Camera {})
    .ends_with("a         b       1039.8      -\n")
}

test "any lights can be reported" (lights: List<Light>, iso: exposure.Iso) {
  named = lights.map(light => Light { ..light, name: "lamp" })  // A light may be called NaN.
  report = text(along_x_axis(named, [0.0, -5.0, 0.001]), Camera { iso })
  expect not report.contains("NaN") and not report.contains("Infinity")
}

expect text(along_x_axis([], []), Camera { iso: 400 }) == "ISO 400, 1/125 s\n"

expect aimed_at(lamp("key", 1.0, z: 2.0, pan: -45.0).source(exposure.usual_shutter))
  == "-2.00, 0.00"

expect lux_text(0.001) == "<0.01"
expect lux_text(2.5) == "2.50"
expect fixed(-0.04, 1) == "0.0"
expect fixed(-0.06, 1) == "-0.1"

// A light that's small enough to take as a point, at whole meters and at whole steps of 20 degrees.
data Bulb { x: Meters, y: Meters, z: Meters, pan: Steps, tilt: Steps, is_flash: Bool, level: Level }

type Meters = Int where -3 <= it <= 3
type Steps = Int where -9 <= it <= 9

fn Bulb.light(self) -> Light {
  output: Output = if @is_flash { :guide_number(20.0) } else { :candela(50_000.0) }
  Light {
    ..strobe([F64(@x), F64(@y), F64(@z)], output),
    aim: Aim { pan: 20.0 * F64(@pan), tilt: 20.0 * F64(@tilt) },
    power: Power { level: @level },
  }
}

// The spec's own formula, which uses none of the program's code.
fn Bulb.lux(self, x: F64, seconds: F64) -> F64 {
  (pan, tilt) = ((20.0 * F64(@pan)).to_radians(), (20.0 * F64(@tilt)).to_radians())
  (dx, dy, dz) = (x - F64(@x), -F64(@y), -F64(@z))
  distance = (dx * dx + dy * dy + dz * dz).sqrt()
  if @z <= 0 { return 0.0 }

  cos_at_light = ((dx * pan.sin() - dz * pan.cos()) * tilt.cos() + dy * tilt.sin()) / distance
  cos_at_surface = -dz / distance
  candela = if @is_flash { 20.0 * 20.0 * 2.5 / seconds } else { 50_000.0 }
  fraction = (2.0).pow(F64(@level) / 3.0)
  candela * fraction * max(cos_at_light, 0.0) * cos_at_surface / (distance * distance)
}

// Returns the words in each row of one of a report's tables, after its heading.
fn cells(report: Str, table_index: Int) -> List<List<Text>> {
  section = report.split_text("\n\n").get(table_index + 1) else panic("the table is there")
  section.lines()[1..].map(line => line.words().map(word => "{word}"))
}

// Whether a cell shows a number, rounded to the nearest `step`.
fn shows(cell: Str, number: F64, step: F64) -> Bool {
  cell.to_float() is some(shown)
    and (shown - number).abs() <= step / 2.0 + 1e-3 * step + 1e-5 * number.abs()
}

test "the report agrees with a plain sum of point lights" (
  bulbs: List<Bulb>,
  iso: exposure.Iso,
  is_slow: Bool,
) {
  // This one reaches every point, so that each has an exposure value.
  all = bulbs + [Bulb { x: 0, y: 1, z: 3, pan: 0, tilt: 0, is_flash: false, level: 0 }]
  (spelling, seconds) = if is_slow { ("2", 2.0) } else { ("1/200", 0.005) }
  camera = Camera { iso, shutter: shutter_speed(spelling) }
  xs = [0.3, -2.0, 1.1, 2.6]
  report = text(along_x_axis(all.map(bulb => bulb.light()), xs), camera)
  luxes = xs.map(x => all.sum(bulb => bulb.lux(x, seconds)))

  points = cells(report, 1)
  expect points.map(row => "{row[0]}{row[1]}") == ["1a", "2b", "3c", "4d"]
  for i, row in points {
    expect shows(row[2], luxes[i], 1.0)
    expect shows(row[3], (luxes[i] * F64(iso) / 250.0).log2(), 0.1)
    squared = luxes[i] * F64(iso) * seconds / 250.0
    if f_stop.parse(row[4]) is some(thirds) {
      expect shows("{thirds}", 3.0 * squared.log2(), 1.0)
    } else {
      expect "{row[4]} {row[5]}" == if squared < 1.0 { "too dark" } else { "too bright" }
      expect not (-6.499 < 3.0 * squared.log2() < 50.499)
    }
  }

  ratios = cells(report, 2)
  expect ratios.map(row => row[..2].sorted().join("")) == ["ab", "ac", "ad", "bc", "bd", "cd"]
  for row in ratios {
    ratio = luxes[row[0][0] - 'a'] / luxes[row[1][0] - 'a']
    expect ratio > 0.9999 * if row[0] < row[1] { 1.0 / 1.001 } else { 1.001 }
    expect shows(row[2], ratio.log2(), 0.1)
    expect shows(row[3].trim_suffix(":1"), ratio, 0.1)
  }
}

// Returns the names in the ratios' row for two points, with the brighter first.
fn order_of(pair: Setup) -> Text { cells(text(pair, Camera {}), 2)[0][..2].join("") }

type Tenths = Int where -50 <= it <= 50
type Diameter = Int where 1 <= it <= 10  // In millimeters. The smallest lose the most to rounding.

fn meters(tenths: Int) -> F64 { F64(tenths) / 10.0 }

test "a point and its mirror image keep their order, under a mirrored pair of lights" (
  place: [Tenths; 3],
  spot: [Tenths; 3],
  steps: [Steps; 4],
  diameter: Diameter,
) {
  var pair = along_x_axis([], [])
  for (name, side) in [("a", 1.0), ("b", -1.0)] {
    (x, y, z) = (side * meters(place[0]), meters(place[1]), meters(place[2].abs()))
    pair.lights.push(Light {
      ..strobe([x, y, z], :guide_number(28.0), diameter: F64(diameter) / 1000.0),
      name,
      aim: Aim { pan: 20.0 * side * F64(steps[0]), tilt: 5.0 * F64(steps[1]) },
    })

    pair.points.push(Point {
      name,
      position: [side * meters(spot[0]), meters(spot[1]), meters(spot[2].abs())],
      facing: Aim { pan: 10.0 * side * F64(steps[2]), tilt: 5.0 * F64(steps[3]) },
    })
  }

  expect order_of(pair) == "ab"
}

type Exponent = Int where -300 <= it <= 8

test "two points swap places just if the later has over a thousandth more light, however much" (
  exponent: Exponent,
) {
  candela = (10.0).powi(exponent)
  for ratio in [0.0, 0.5, 0.999, 1.0, 1.000001, 1.000999, 1.001001, 2.0] {
    // Back to back, these each reach one point.
    lights = [lamp("key", candela, pan: -90.0), lamp("fill", candela * ratio, pan: 90.0)]
    expect order_of(along_x_axis(lights, [-1.0, 1.0])) == if ratio > 1.001 { "ba" } else { "ab" }
  }
}
