// What the command reports of a setup as it's written.
import server/scenarios { run_command }
import /src/main { expect_report, with_tool }
import /src/samples { setup_json, softbox_json }

const headshot: Str = embed "../../examples/headshot.json"

// Lights beside a subject, behind the plane, level with it and poking through it.
const all_around: Str = embed "../../test/setups/all_around.json"

test "the headshot has the report that README.md shows" with scenarios {
  expect_report(
    headshot,
    "",
    """
      ISO 100, 1/125 s

      light  power  aimed at
      key    1/4    0.01, 1.52
      fill   1/32   0.05, 1.60

      #  point         lux    EV  f-stop   lit by
      1  face        19423  12.9  f/8      key 90%, fill 10%
      2  background   8515  11.7  f/4+2/3  key 72%, fill 28%

      brighter  dimmer      stops  ratio
      face      background    1.2  2.3:1

      """,
  )
}

test "ISO moves a flash's f-stop, and shutter speed doesn't" with scenarios {
  with_tool(() => {
    expect run_command("portrait.json").stdout.contains("17249  12.8  f/5.6+2/3")
    expect run_command("portrait.json --shutter 1/30").stdout.contains("4140  10.7  f/5.6+2/3")
    expect run_command("portrait.json --iso 400").stdout.contains("17249  14.8  f/11+2/3")
  })
}

test "only what's in front of both the meter and the plane counts" with scenarios {
  expect_report(
    all_around,
    "",
    """
      ISO 100, 1/125 s

      light   power  aimed at
      side    1/1    nothing: its axis misses the plane
      behind  1/1    nothing: it's behind the plane
      level   1/1    nothing: it's behind the plane
      poking  1/1    nothing: its axis misses the plane

      #  point            lux   EV  f-stop     lit by
      1  nose             112  5.5  f/0.5+2/3  side 100%
      2  ear             1130  8.8  f/2        side 100%
      3  nape             349  7.1  f/1        side 32%, poking 68%
      4  into the plane     0    -  no light

      brighter  dimmer          stops   ratio
      ear       nose              3.3  10.1:1
      nape      nose              1.6   3.1:1
      nose      into the plane      -       -
      ear       nape              1.7   3.2:1
      ear       into the plane      -       -
      nape      into the plane      -       -

      """,
  )
}

test "a point that touches a light's face gets nothing from it" with scenarios {
  key = softbox_json(
    "key",
    `"position": [0.4, 0, 0.3], "aim": {"pan": -45}`,
    width: 1.0,
    height: 1.0,
  )
  expect_report(
    setup_json(
      [key],
      [
        `{"name": "touching", "position": [0.7, 0]}`,
        `{"name": "in front", "position": [0.699, 0]}`,
        `{"name": "behind", "position": [0.701, 0]}`,
      ],
    ),
    "",
    """
      ISO 100, 1/125 s

      light  power  aimed at
      key    1/1    0.10, 0.00

      #  point        lux    EV  f-stop    lit by
      1  touching       0     -  no light
      2  in front  656661  18.0  f/45      key 100%
      3  behind         0     -  no light

      brighter  dimmer    stops  ratio
      in front  touching      -      -
      touching  behind        -      -
      in front  behind        -      -

      """,
  )
}

test "mirror images keep their order in the ratios, however faintly they're lit" with scenarios {
  strobe = `"shape": {"type": "strobe", "diameter": 0.005}, "output": {"guide_number": 28}`
  expect_report(
    """
      \{"plane": \{"left": -1, "right": 1, "bottom": 0, "top": 2},
       "lights": [
        \{"name": "left", "position": [-0.9, 1.5, 4.7], "aim": \{"pan": 70, "tilt": 35}, {strobe}},
        \{"name": "right", "position": [0.9, 1.5, 4.7], "aim": \{"pan": -70, "tilt": 35}, {strobe}}],
       "points": [\{"name": "A", "position": [-0.9, 1.3, 0.2], "facing": \{"pan": -90}},
                  \{"name": "B", "position": [0.9, 1.3, 0.2], "facing": \{"pan": 90}}]}
      """,
    "",
    """
      ISO 100, 1/125 s

      light  power  aimed at
      left   1/1    12.01, 11.12
      right  1/1    -12.01, 11.12

      #  point   lux    EV  f-stop    lit by
      1  A      0.23  -3.4  too dark  left 100%
      2  B      0.23  -3.4  too dark  right 100%

      brighter  dimmer  stops  ratio
      A         B         0.0  1.0:1

      """,
  )
}

test "a later point comes first only if it has over a thousandth more light" with scenarios {
  key = softbox_json("key", `"position": [0, 1, 2], "power": "1/8"`, height: 0.6)
  expect_report(
    setup_json(
      [key],
      [
        `{"name": "A", "position": [0.06, 1]}`,
        `{"name": "B", "position": [0.02, 1]}`,
        `{"name": "C", "position": [0, 1]}`,
      ],
    ),
    "",
    """
      ISO 100, 1/125 s

      light  power  aimed at
      key    1/8    0.00, 1.00

      #  point   lux    EV  f-stop   lit by
      1  A      7421  11.5  f/4+2/3  key 100%
      2  B      7432  11.5  f/4+2/3  key 100%
      3  C      7434  11.5  f/4+2/3  key 100%

      brighter  dimmer  stops  ratio
      B         A         0.0  1.0:1
      C         A         0.0  1.0:1
      B         C         0.0  1.0:1

      """,
  )
}

test "light that's too faint for an f-stop still has its lux and its ratios" with scenarios {
  glow = `{"name": "glow", "position": [0, 1.6, 0.1], "output": {"candela": 0.5},`
    + `"shape": {"type": "softbox", "width": 0.02, "height": 0.02}}`
  points = [
    `{"name": "cheek", "position": [0, 1.6]}`,
    `{"name": "turned", "position": [0, 1.6], "facing": {"pan": 360}}`,
    `{"name": "far", "position": [1, 1.6]}`,
  ]

  expect_report(
    setup_json([glow], points),
    "",
    """
      ISO 100, 1/125 s

      light  power  aimed at
      glow   1/1    0.00, 1.60

      #  point     lux    EV  f-stop    lit by
      1  cheek   49.34   4.3  too dark  glow 100%
      2  turned  49.34   4.3  too dark  glow 100%
      3  far     <0.01  -9.0  too dark  glow 100%

      brighter  dimmer  stops      ratio
      cheek     turned    0.0      1.0:1
      cheek     far      13.3  10064.2:1
      turned    far      13.3  10064.2:1

      """,
  )
}
