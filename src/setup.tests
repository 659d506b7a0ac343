import ./geometry { Disc }
import ./samples { portrait_json, strobe }

// Returns why the example is refused once it's been changed.
fn refusal(from: Str, to: Str) -> Text {
  _ = parse(portrait_json.replace(from, to)) catch e { return "{e}" }
  "accepted"
}

test "the example is read" {
  setup = parse(portrait_json)
  expect setup.plane == Plane { left: -1.5, right: 1.5, bottom: 0.2, top: 2.4 }
  expect setup.points[1] == Point { name: "right cheek", position: [0.08, 1.6] }
  expect setup.lights[2] == Light {
    name: "accent",
    position: [1.1, 0.4, 0.35],
    aim: Aim { pan: -20.0, tilt: 40.0 },
    shape: :strobe(Disc { diameter: 0.18 }),
    output: :guide_number(36.0),
    power: Power { level: -21 },
  }
}

test "a mistake is refused, with where it is" {
  expect refusal(`"tilt"`, `"tlit"`)
    == `"lights[0].aim": line 7: tlit isn't allowed here. Did you mean tilt?`
  expect refusal("0.18", "0") == `"lights[2].shape.diameter": must be from 0.001 to 100 meters`
  expect refusal("28", "-28") == `"lights[0].output.guide_number": must be from 0 to 10000`
  expect refusal("1/8", "1/7")
    == `"lights[0].power": must be a setting from 1/512 to 1/1, such as 1/4 or 1/8+2/3`
  expect refusal("key", " ") == `"lights[0].name": can't be blank`
  expect refusal("strobe", "torch") == `"lights[2].shape.type": must be softbox or strobe`
  expect refusal("-0.8", `"NaN"`) == `"lights[0].position[0]": must be from -1000 to 1000 meters`
  expect refusal("-0.8, ", "") == `"lights[0].position": has the wrong number of items`
  expect refusal("-1.5", "1.5") == `"plane": right must be at least a millimeter more than left`
  expect refusal("2.4", "0.2") == `"plane": top must be at least a millimeter more than bottom`
  expect refusal("[1.1, 2.0]", "[1.1, 2.5]") == `a point is outside the plane's edges`
}

test "each number is accepted up to its limit, and refused past it" {
  (from, at_limit, past_limit) = each(
    ("-0.8", "-1000", "-1000.001"),
    ("-0.8", "1000", "1000.001"),
    ("0.18", "0.001", "0.00099"),
    ("0.18", "100", "100.001"),
    ("50", "-360", "-360.001"),
    ("50", "360", "360.001"),
    (": 28", ": 0", ": -0.001"),
    (": 28", ": 10000", ": 10000.001"),
    ("[1.1, 2.0]", "[1.1, 2.0, 0]", "[1.1, 2.0, -0.001]"),
    ("[1.1, 2.0]", "[1.1, 2.0, 1000]", "[1.1, 2.0, 1000.001]"),
    ("2.0]", `2.0], "facing": {"pan": -360}`, `2.0], "facing": {"pan": -360.001}`),
    ("2.0]", `2.0], "facing": {"tilt": 360}`, `2.0], "facing": {"tilt": 360.001}`),
    (`"guide_number": 28`, `"candela": 0`, `"candela": -0.001`),
    (`"guide_number": 28`, `"candela": 1e9`, `"candela": 1000000000.001`),
  )

  expect refusal(from, at_limit) == "accepted"
  expect refusal(from, past_limit).contains("must be from")
}

test "a point may be on any edge of the plane, and not past it" {
  (on_edge, outside) = each(
    ("[-1.5, 1]", "[-1.501, 1]"),
    ("[1.5, 1]", "[1.501, 1]"),
    ("[0, 0.2]", "[0, 0.199]"),
    ("[0, 2.4]", "[0, 2.401]"),
  )

  expect refusal("[1.1, 2.0]", on_edge) == "accepted"
  expect refusal("[1.1, 2.0]", outside) == "a point is outside the plane's edges"
}

test "a point that stands out has three coordinates, and is still within the plane's edges" {
  expect refusal("[1.1, 2.0]", each("[]", "[1.1]", "[1.1, 2.0, 1, 1]"))
    == `"points[2].position": has the wrong number of items`
  expect refusal("[1.1, 2.0]", "[1.1, 2.0, -1]")
    == `"points[2].position": z must be from 0 to 1000 meters`
  expect refusal("[1.1, 2.0]", "[1.1, 2.5, 1]") == "a point is outside the plane's edges"
}

test "a point lies flat on the plane unless it says otherwise" {
  flat = each("[1.1, 2.0]", "[1.1, 2.0, 0]", `[1.1, 2.0], "facing": {}`)
  expect parse(portrait_json.replace("[1.1, 2.0]", flat)).points[2].meter()
    == Meter.flat(vec2(1.1, 2.0))

  turned = parse(portrait_json.replace("[1.1, 2.0]", `[1.1, 2.0, 0.5], "facing": {"pan": -90}`))
  expect turned.points[2].meter().place == vec3(1.1, 2.0, 0.5)
  expect turned.points[2].meter().facing == vec3(-1.0, 0.0, 0.0)
}

test "a whole turn leaves a point's meter flat, though the point isn't written flat" {
  facing = each(Aim { pan: 360.0 }, Aim { tilt: -360.0 })
  point = Point { name: "ear", position: [0.0, 0.0], facing }
  expect point.meter().is_flat() and not point.is_written_flat()
}

test "a point may have a want, and a light may be locked" {
  wanting = portrait_json.replace("2.0]", `2.0], "want": "f/5.6+1/3"`)
  setup = parse(wanting.replace(`"1/8"`, `"1/8", "locked": true`))
  expect setup.points.map(point => point.want?.thirds) == [none, none, 16]
  expect setup.lights.map(light => light.locked) == [true, false, false]

  expect parse(wanting.replace("f/5.6+1/3", "f/6.3")) == parse(wanting)
  expect refusal("2.0]", `2.0], "want": "f/6.7"`)
    == `"points[2].want": must be a standard f-stop, such as f/8 or f/5.6+1/3`
  expect refusal(`"1/8"`, `"1/8", "locked": "yes"`).starts_with(`"lights[0].locked": `)
}

test "a light shines by its output and its power" {
  output = each(Output.candela(20_000.0), Output.guide_number(8.0))
  light = Light { ..strobe([1.0, 3.0, 2.0], output), power: Power { level: -6 } }
  expect light.source(exposure.usual_shutter)
    .lux_at(Meter.flat(vec2(1.0, 3.0)))
    .is_near(1250.0, 0.01)
}

// The proofs allow a setup that gives no light at all, which this doesn't.
test "each light that's added to the example brightens its first point" {
  setup = parse(portrait_json)
  count = each(0..3)
  spot = setup.points[0].meter()
  fewer = Setup { ..setup, lights: setup.lights[..count] }
  more = Setup { ..setup, lights: setup.lights[..count + 1] }
  expect fewer.lux_at(spot, exposure.usual_shutter) < more.lux_at(spot, exposure.usual_shutter)
}

test "a plane from 1 to 1.001 meters is a millimeter across" {
  expect parse(
    `{"plane": {"left": 1, "right": 1.001, "bottom": 1, "top": 1.001}, "lights": []}`
  ) succeeds
}

type Millimeters = Int where -1_000_000 <= it < 1_000_000

test "wherever a plane is, a millimeter is enough, and a micron less isn't" (start: Millimeters) {
  (microns, is_enough) = each((1000, true), (999, false))
  (low, high) = ("{start}e-3", "{start * 1000 + microns}e-6")
  edges = each(
    "\"left\": {low}, \"right\": {high}, \"bottom\": 0, \"top\": 1",
    "\"left\": 0, \"right\": 1, \"bottom\": {low}, \"top\": {high}",
  )

  text = `{"plane": {EDGES}, "lights": []}`.replace("EDGES", edges)
  if is_enough { expect parse(text) succeeds } else { expect parse(text) fails _ }
}
