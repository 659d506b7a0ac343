// The command with --solve.
import server/scenarios { read_file_bytes, run_command, write_file }
import /src/main { expect_report, refused, with_tool }
import /src/samples { face_json, portrait_json, setup_json, softbox_json, steady_lamp_json }

// Wants that can't all be met, with the fill locked.
const clashing: Str = embed "../../test/setups/clashing.json"

// Two steady lights that mirror each other, and one behind the plane.
const mirrored: Str = embed "../../test/setups/mirrored.json"

test "solving the face gives the powers and the misses that README.md shows" with scenarios {
  expect_report(
    face_json,
    "--solve",
    """
      ISO 100, 1/125 s

      light  power      aimed at
      key    1/8        2.00, 0.68
      fill   1/16+2/3   -0.82, 1.60
      back   1/128+1/3  0.00, 1.59
      hair   1/8+2/3    nothing: its axis misses the plane

      #  point           lux    EV  f-stop   lit by
      1  lit cheek     21603  13.1  f/8      key 96%, fill 4%
      2  shadow cheek   5077  11.0  f/4      fill 100%, hair <1%
      3  backdrop      11049  12.1  f/5.6    key 42%, fill 16%, back 16%, hair 26%
      4  hair          24998  13.3  f/8+1/3  key <1%, hair 99%

      brighter   dimmer        stops  ratio
      lit cheek  shadow cheek    2.1  4.3:1
      lit cheek  backdrop        1.0  2.0:1
      hair       lit cheek       0.2  1.2:1
      backdrop   shadow cheek    1.1  2.2:1
      hair       shadow cheek    2.3  4.9:1
      hair       backdrop        1.2  2.3:1

      point         want     gets     miss
      lit cheek     f/8      f/8      none
      shadow cheek  f/4      f/4      none
      backdrop      f/5.6    f/5.6    none
      hair          f/8+1/3  f/8+1/3  none

      """,
  )
}

test "earlier wants come first, and a locked light stays as it is" with scenarios {
  expect_report(
    clashing,
    "--solve --iso 200",
    """
      ISO 200, 1/125 s

      light  power      aimed at
      key    1/8        2.00, 0.68
      fill   1/16       -0.82, 1.60
      back   1/256+2/3  0.00, 1.59

      #  point           lux    EV  f-stop     lit by
      1  lit cheek     21305  14.1  f/11       key 98%, fill 2%
      2  backdrop       6901  12.4  f/5.6+1/3  key 67%, fill 17%, back 16%
      3  shadow cheek   3198  11.3  f/4+1/3    fill 100%
      4  nose          18816  13.9  f/11       key 79%, fill 21%

      brighter   dimmer        stops  ratio
      lit cheek  backdrop        1.6  3.1:1
      lit cheek  shadow cheek    2.7  6.7:1
      lit cheek  nose            0.2  1.1:1
      backdrop   shadow cheek    1.1  2.2:1
      nose       backdrop        1.4  2.7:1
      nose       shadow cheek    2.6  5.9:1

      point         want  gets       miss
      lit cheek     f/11  f/11       none
      backdrop      f/2   f/5.6+1/3  3.3 stops over
      shadow cheek  f/8   f/4+1/3    1.7 stops under

      """,
  )
}

test "a tie leaves the first light lower, and a light that can't help stays put" with scenarios {
  expect_report(
    mirrored,
    "--solve --shutter 1/8",
    """
      ISO 100, 1/8 s

      light  power    aimed at
      left   1/4      0.15, 1.50
      right  1/4+1/3  -0.15, 1.50
      spare  1/2      nothing: it's behind the plane

      #  point  lux   EV  f-stop   lit by
      1  label  364  7.2  f/4+1/3  left 44%, right 56%

      point  want     gets     miss
      label  f/4+1/3  f/4+1/3  none

      """,
  )
}

test "with every light locked, --solve changes nothing and lists the misses" with scenarios {
  lights: [Str] = [
    softbox_json(
      "key",
      `"position": [-1, 1.6, 2], "aim": {"pan": 30}, "power": "1/2", "locked": true`,
    ),
    softbox_json(
      "fill",
      `"position": [1.2, 1.6, 2.5], "aim": {"pan": -25}, "power": "1/16+1/3", "locked": true`,
    ),
  ]

  points = [
    `{"name": "cheek", "position": [0, 1.6], "want": "f/5.6"}`,
    `{"name": "wall", "position": [1.5, 1], "want": "f/11"}`,
  ]

  expect_report(
    setup_json(lights, points),
    "--solve",
    """
      ISO 100, 1/125 s

      light  power     aimed at
      key    1/2       0.15, 1.60
      fill   1/16+1/3  0.03, 1.60

      #  point    lux    EV  f-stop   lit by
      1  cheek  23251  13.2  f/8+1/3  key 91%, fill 9%
      2  wall    8707  11.8  f/4+2/3  key 74%, fill 26%

      brighter  dimmer  stops  ratio
      cheek     wall      1.4  2.7:1

      point  want   gets     miss
      cheek  f/5.6  f/8+1/3  1.3 stops over
      wall   f/11   f/4+2/3  2.3 stops under

      """,
  )
}

test "a want takes a camera's label, and the report writes the standard one" with scenarios {
  expect_report(
    setup_json(
      [steady_lamp_json(64_000, "1/16")],
      [
        `{"name": "face", "position": [0, 0], "want": "f/10"}`,
        `{"name": "wall", "position": [1, 0], "want": "f/3.5"}`,
      ],
    ),
    "--solve",
    """
      ISO 100, 1/125 s

      light  power  aimed at
      lamp   1/2    0.00, 0.00

      #  point    lux    EV  f-stop   lit by
      1  face   31999  13.6  f/8+2/3  lamp 100%
      2  wall    8000  11.6  f/4+2/3  lamp 100%

      brighter  dimmer  stops  ratio
      face      wall      2.0  4.0:1

      point  want       gets     miss
      face   f/8+2/3    f/8+2/3  none
      wall   f/2.8+2/3  f/4+2/3  1.0 stops over

      """,
  )
}

test "the found powers, written into the setup, give the same report and map" with scenarios {
  var by_hand = face_json.replace(`32}, "power": "1/8"`, `32}, "power": "1/16+2/3"`)
  by_hand = by_hand.replace(`36}, "power": "1/8"`, `36}, "power": "1/128+1/3"`)
  by_hand = by_hand.replace(`28}, "power": "1/8"`, `28}, "power": "1/8+2/3"`)
  with_tool(() => {
    write_file("face.json", face_json)
    write_file("by_hand.json", by_hand)
    solved = run_command("face.json --solve --map solved.ppm --size 100")
    plain = run_command("by_hand.json --map plain.ppm --size 100")
    expect solved.stdout.starts_with("{plain.stdout}\npoint ")
    expect read_file_bytes("solved.ppm") is some(ppm) and read_file_bytes("plain.ppm") == ppm
    expect run_command("by_hand.json --solve") == solved
  })
}

test "only --solve heeds a want or a lock" with scenarios {
  unheeded = clashing.replace(`, "locked": true`, "").replace(`, "want": "f/11"`, "")
  with_tool(() => {
    write_file("a.json", clashing)
    write_file("b.json", unheeded)
    expect run_command("a.json --target f/16") == run_command("b.json --target f/16")
    expect run_command("a.json --target f/16").stdout.contains("\nfill   1/4\n")
  })
}

test "a setup that can't be solved gets no report and no map" with scenarios {
  key = `{"name": "key", "position": [-1.1, 2.1, 3.1], "output": {"guide_number": 40},`
    + `"shape": {"type": "softbox", "width": 0.6, "height": 0.9}},`
  nape = `{"name": "nape", "position": [0, 1.6, 1.9], "facing": {"pan": 180}, "want": "f/4"},`
  (json, message) = each(
    ("{portrait_json}", "--solve needs a point that has a want"),
    (
      clashing.replace(`"points": [`, `"points": [` + nape + nape.replace("nape", "neck")),
      "--solve can't meet the want of nape, since no light reaches it",
    ),
    (
      face_json.replace(`"lights": [`, `"lights": [` + key.repeat(3)),
      "--solve can set 6 lights at most, and 7 are unlocked, so lock some",
    ),
  )

  with_tool(() => {
    write_file("setup.json", json)
    expect run_command("setup.json --solve --map a.ppm --size 100") == refused(1, message)
    expect read_file_bytes("a.ppm") is none
  })
}

test "--solve names a want that no light reaches, ahead of too many unlocked lights"
    with scenarios {
  boxes = List.filled_by(7, i => {
    softbox_json("box {i + 1}", "\"position\": [{F64(i - 3) / 2.0}, 1.6, 3], \"power\": \"1/8\"")
  })

  points = [
    `{"name": "cheek", "position": [0, 1.6], "want": "f/8"}`,
    `{"name": "nape", "position": [0, 1.6, 1], "facing": {"pan": 180}, "want": "f/4"}`,
  ]

  with_tool(() => {
    write_file("setup.json", setup_json([boxes.join(", ")], points))
    expect run_command("setup.json --solve")
      == refused(1, "--solve can't meet the want of nape, since no light reaches it")
  })
}

test "--solve refuses a want at a point that's edge-on to the only light" with scenarios {
  key = softbox_json("key", `"position": [1.4, 0, 1], "aim": {"pan": 45}`, height: 0.6)
  json = setup_json(
    [key],
    [
      `{"name": "hem", "position": [0.4, 0], "want": "f/8"}`,
      `{"name": "shoe", "position": [2, 0], "want": "f/5.6"}`,
    ],
  )

  with_tool(() => {
    write_file("setup.json", json)
    expect run_command("setup.json --solve")
      == refused(1, "--solve can't meet the want of hem, since no light reaches it")
    expect run_command("setup.json --target f/8")
      == refused(1, "no power setting meets --target, since no light reaches the first point")
  })
}

test "--solve refuses a want where the only light just touches the horizon" with scenarios {
  key = softbox_json("key", `"position": [0.1, 1.6, 3]`)
  json = setup_json(
    [key],
    [
      `{"name": "ear", "position": [1.4, 1.6, 2], "facing": {"pan": 45}, "want": "f/8"}`,
      `{"name": "backdrop", "position": [0, 1.6], "want": "f/4"}`,
    ],
  )

  with_tool(() => {
    write_file("setup.json", json)
    expect run_command("setup.json --solve")
      == refused(1, "--solve can't meet the want of ear, since no light reaches it")
  })
}

test "--solve and --target don't go together" with scenarios {
  with_tool(() => {
    write_file("face.json", face_json)
    outcome = run_command("face.json --solve --target f/8")
    expect (outcome.exit_code, outcome.stdout) == (2, "")
    expect outcome.stderr.contains("--solve and --target can't be used together")
  })
}
