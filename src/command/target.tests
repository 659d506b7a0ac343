// The command with --target.
import server/scenarios { run_command, write_file }
import /src/main { expect_report, refused, with_tool }
import /src/samples { face_json, portrait_json, setup_json, steady_lamp_json }

test "a target adds power settings to the report" with scenarios {
  with_tool(() => {
    expect run_command("portrait.json --target f/8+1/3").stdout.contains("\nkey     1/8+2/3\n")
    expect run_command("portrait.json --target f/7").exit_code == 2

    away =
      portrait_json.replace(`"pan": 50`, `"pan": 230`).replace("-35", "145").replace("0.35", "-1")
    write_file("away.json", away)
    expect run_command("away.json --target f/8")
      == refused(1, "no power setting meets --target, since no light reaches the first point")
  })
}

test "the power for a target follows the ISO and the shutter speed" with scenarios {
  (camera, power) = each(
    ("--shutter 1/100", "1/4"),
    ("--shutter 1/100 --iso 200", "1/8"),
    ("--shutter 1/25", "1/16"),
    ("--shutter 1/25 --iso 800", "1/128"),
  )

  with_tool(() => {
    expect run_command("lamp.json --target f/8 {camera}").stdout.ends_with("\nlamp   {power}\n")
  })
}

test "the report and the target use the readings of points that stand out and turn" with scenarios {
  expect_report(
    face_json,
    "--target f/11",
    """
      ISO 100, 1/125 s

      light  power  aimed at
      key    1/8    2.00, 0.68
      fill   1/8    -0.82, 1.60
      back   1/8    0.00, 1.59
      hair   1/8    nothing: its axis misses the plane

      #  point           lux    EV  f-stop     lit by
      1  lit cheek     21813  13.1  f/8        key 95%, fill 5%
      2  shadow cheek   6396  11.3  f/4+1/3    fill 100%, hair <1%
      3  backdrop      31261  13.6  f/8+2/3    key 15%, fill 7%, back 72%, hair 6%
      4  hair          15826  12.6  f/5.6+2/3  key 1%, hair 99%

      brighter   dimmer        stops  ratio
      lit cheek  shadow cheek    1.8  3.4:1
      backdrop   lit cheek       0.5  1.4:1
      lit cheek  hair            0.5  1.4:1
      backdrop   shadow cheek    2.3  4.9:1
      hair       shadow cheek    1.3  2.5:1
      backdrop   hair            1.0  2.0:1

      light  power for f/11 at lit cheek
      key    1/4
      fill   1/4
      back   1/4
      hair   1/4

      """,
  )
}

test "--target takes a camera's label, and the report writes the standard one" with scenarios {
  expect_report(
    setup_json([steady_lamp_json(64_000, "1/16")], [`{"name": "face", "position": [0, 0]}`]),
    "--target f/7.1",
    """
      ISO 100, 1/125 s

      light  power  aimed at
      lamp   1/16   0.00, 0.00

      #  point   lux    EV  f-stop     lit by
      1  face   4000  10.6  f/2.8+2/3  lamp 100%

      light  power for f/5.6+2/3 at face
      lamp   1/4

      """,
  )
}
