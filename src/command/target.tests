// The command with --target.
import server/scenarios { run_command, write_file }
import /src/main { expect_report, refused, with_tool }
import /src/samples { face_json, portrait_json, setup_json, softbox_json, steady_lamp_json }

fn key_at_half_power() -> Text {
  softbox_json("key", `"position": [-1, 1.6, 2], "aim": {"pan": 30}, "power": "1/2"`)
}

test "a target adds power settings to the report" with scenarios {
  with_tool(() => {
    expect run_command("portrait.json --target f/8+1/3").stdout.contains("\nkey     1/8+2/3\n")
    expect run_command("portrait.json --target f/7").exit_code == 2

    away =
      portrait_json.replace(`"pan": 50`, `"pan": 230`).replace("-35", "145").replace("0.35", "-1")
    write_file("away.json", away)
    expect run_command("away.json --target f/8")
      == refused(1, "no power setting meets --target, since no light reaches the first point")
  })
}

test "the power for a target follows the ISO and the shutter speed" with scenarios {
  (camera, power) = each(
    ("--shutter 1/100", "1/4"),
    ("--shutter 1/100 --iso 200", "1/8"),
    ("--shutter 1/25", "1/16"),
    ("--shutter 1/25 --iso 800", "1/128"),
  )

  with_tool(() => {
    expect run_command("lamp.json --target f/8 {camera}").stdout.ends_with("\nlamp   {power}\n")
  })
}

test "the report and the target use the readings of points that stand out and turn" with scenarios {
  expect_report(
    face_json,
    "--target f/11",
    """
      ISO 100, 1/125 s

      light  power  aimed at
      key    1/8    2.00, 0.68
      fill   1/8    -0.82, 1.60
      back   1/8    0.00, 1.59
      hair   1/8    nothing: its axis misses the plane

      #  point           lux    EV  f-stop     lit by
      1  lit cheek     21813  13.1  f/8        key 95%, fill 5%
      2  shadow cheek   6396  11.3  f/4+1/3    fill 100%, hair <1%
      3  backdrop      31261  13.6  f/8+2/3    key 15%, fill 7%, back 72%, hair 6%
      4  hair          15826  12.6  f/5.6+2/3  key 1%, hair 99%

      brighter   dimmer        stops  ratio
      lit cheek  shadow cheek    1.8  3.4:1
      backdrop   lit cheek       0.5  1.4:1
      lit cheek  hair            0.5  1.4:1
      backdrop   shadow cheek    2.3  4.9:1
      hair       shadow cheek    1.3  2.5:1
      backdrop   hair            1.0  2.0:1

      light  power for f/11 at lit cheek
      key    1/4
      fill   1/4
      back   1/4
      hair   1/4

      """,
  )
}

test "--target takes a camera's label, and the report writes the standard one" with scenarios {
  expect_report(
    setup_json([steady_lamp_json(64_000, "1/16")], [`{"name": "face", "position": [0, 0]}`]),
    "--target f/7.1",
    """
      ISO 100, 1/125 s

      light  power  aimed at
      lamp   1/16   0.00, 0.00

      #  point   lux    EV  f-stop     lit by
      1  face   4000  10.6  f/2.8+2/3  lamp 100%

      light  power for f/5.6+2/3 at face
      lamp   1/4

      """,
  )
}

test "a target says how far over full power a light would have to go" with scenarios {
  fill =
    softbox_json("fill", `"position": [1.2, 1.6, 2.5], "aim": {"pan": -25}, "power": "1/16+1/3"`)
  points = [`{"name": "cheek", "position": [0, 1.6]}`, `{"name": "wall", "position": [1.5, 1]}`]
  expect_report(
    setup_json([key_at_half_power(), fill], points),
    "--target f/16",
    """
      ISO 100, 1/125 s

      light  power     aimed at
      key    1/2       0.15, 1.60
      fill   1/16+1/3  0.03, 1.60

      #  point    lux    EV  f-stop   lit by
      1  cheek  23251  13.2  f/8+1/3  key 91%, fill 9%
      2  wall    8707  11.8  f/4+2/3  key 74%, fill 26%

      brighter  dimmer  stops  ratio
      cheek     wall      1.4  2.7:1

      light  power for f/16 at cheek
      key    out of range: 0.7 stops over full power
      fill   1/4

      """,
  )
}

test "a target says how far under its lowest power a light would have to go" with scenarios {
  led = `{"name": "led", "position": [0, 1.6, 3], "output": {"candela": 3000}, "power": "1/128",`
    + `"shape": {"type": "softbox", "width": 0.3, "height": 0.3}}`
  expect_report(
    setup_json([key_at_half_power(), led], [`{"name": "cheek", "position": [0, 1.6]}`]),
    "--iso 400 --shutter 0.5 --target f/5.6",
    """
      ISO 400, 0.5 s

      light  power  aimed at
      key    1/2    0.15, 1.60
      led    1/128  0.00, 1.60

      #  point  lux   EV  f-stop  lit by
      1  cheek  339  9.1  f/16    key 99%, led <1%

      light  power for f/5.6 at cheek
      key    1/16
      led    out of range: 1.0 stops under 1/512

      """,
  )
}
