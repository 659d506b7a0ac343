// The command with --camera-labels.
import server/scenarios { run_command, write_file }
import /src/f_stop
import /src/main { expect_report, refused, with_tool }
import /src/samples { face_json, lamp_json, lamp_json_wanting, setup_json, steady_lamp_json }

// Returns the words of each line of a report, with each f-stop turned into its count of thirds.
fn unspelled(report: Str) -> List<List<Text>> {
  report.lines().map(line => {
    line.words().map(word => f_stop.parse(word).map(thirds => "({thirds})") else "{word}")
  })
}

test "--camera-labels respells the points' f-stops and the target" with scenarios {
  expect_report(
    face_json,
    "--target f/5.6+1/3 --camera-labels",
    """
      ISO 100, 1/125 s

      light  power  aimed at
      key    1/8    2.00, 0.68
      fill   1/8    -0.82, 1.60
      back   1/8    0.00, 1.59
      hair   1/8    nothing: its axis misses the plane

      #  point           lux    EV  f-stop  lit by
      1  lit cheek     21813  13.1  f/8     key 95%, fill 5%
      2  shadow cheek   6396  11.3  f/4.5   fill 100%, hair <1%
      3  backdrop      31261  13.6  f/10    key 15%, fill 7%, back 72%, hair 6%
      4  hair          15826  12.6  f/7.1   key 1%, hair 99%

      brighter   dimmer        stops  ratio
      lit cheek  shadow cheek    1.8  3.4:1
      backdrop   lit cheek       0.5  1.4:1
      lit cheek  hair            0.5  1.4:1
      backdrop   shadow cheek    2.3  4.9:1
      hair       shadow cheek    1.3  2.5:1
      backdrop   hair            1.0  2.0:1

      light  power for f/6.3 at lit cheek
      key    1/16+1/3
      fill   1/16+1/3
      back   1/16+1/3
      hair   1/16+1/3

      """,
  )
}

test "--camera-labels respells what's wanted and what it gets" with scenarios {
  var json = face_json.replace(`"f/8"`, `"f/9"`).replace(`"f/4"`, `"f/4+2/3"`)
  json = json.replace(`"f/5.6"`, `"f/6.3"`).replace(`"f/8+1/3"`, `"f/13"`)
  expect_report(
    json,
    "--solve --camera-labels",
    """
      ISO 100, 1/125 s

      light  power      aimed at
      key    1/8+1/3    2.00, 0.68
      fill   1/8+1/3    -0.82, 1.60
      back   1/256+1/3  0.00, 1.59
      hair   1/4+1/3    nothing: its axis misses the plane

      #  point           lux    EV  f-stop  lit by
      1  lit cheek     27483  13.4  f/9     key 95%, fill 5%
      2  shadow cheek   8059  11.7  f/5     fill 100%, hair <1%
      3  backdrop      14087  12.5  f/6.3   key 42%, fill 20%, back 6%, hair 32%
      4  hair          39613  14.0  f/11    key <1%, hair 99%

      brighter   dimmer        stops  ratio
      lit cheek  shadow cheek    1.8  3.4:1
      lit cheek  backdrop        1.0  2.0:1
      hair       lit cheek       0.5  1.4:1
      backdrop   shadow cheek    0.8  1.7:1
      hair       shadow cheek    2.3  4.9:1
      hair       backdrop        1.5  2.8:1

      point         want   gets   miss
      lit cheek     f/9    f/9    none
      shadow cheek  f/5    f/5    none
      backdrop      f/6.3  f/6.3  none
      hair          f/13   f/11   0.3 stops under

      """,
  )
}

test "--camera-labels has a camera's exceptions, and keeps the words for the dark" with scenarios {
  expect_report(
    setup_json(
      [steady_lamp_json(4_000, "1/1")],
      [
        `{"name": "near", "position": [0, 0]}`,
        `{"name": "far", "position": [1.3, 0]}`,
        `{"name": "corner", "position": [4, 0]}`,
        `{"name": "back", "position": [0, 0], "facing": {"pan": 180}}`,
      ],
    ),
    "--camera-labels",
    """
      ISO 100, 1/125 s

      light  power  aimed at
      lamp   1/1    0.00, 0.00

      #  point     lux    EV  f-stop    lit by
      1  near     4000  10.6  f/3.5     lamp 100%
      2  far       553   7.8  f/1.2     lamp 100%
      3  corner  13.84   2.5  too dark  lamp 100%
      4  back        0     -  no light

      brighter  dimmer  stops    ratio
      near      far       2.9    7.2:1
      near      corner    8.2  289.0:1
      near      back        -        -
      far       corner    5.3   39.9:1
      far       back        -        -
      corner    back        -        -

      """,
  )
}

test "--camera-labels goes to the end of the series, and then it's too bright" with scenarios {
  expect_report(
    setup_json(
      [steady_lamp_json(64_000, "1/1")],
      [
        `{"name": "face", "position": [0, 0]}`,
        `{"name": "shoulder", "position": [0.6, 0]}`,
        `{"name": "wall", "position": [3, 0]}`,
      ],
    ),
    "--shutter 8 --target f/29 --camera-labels",
    """
      ISO 100, 8 s

      light  power  aimed at
      lamp   1/1    0.00, 0.00

      #  point       lux    EV  f-stop      lit by
      1  face      63998  14.6  too bright  lamp 100%
      2  shoulder  34602  13.8  f/323       lamp 100%
      3  wall        640   8.0  f/45        lamp 100%

      brighter  dimmer    stops    ratio
      face      shoulder    0.9    1.8:1
      face      wall        6.6  100.0:1
      shoulder  wall        5.8   54.1:1

      light  power for f/29 at face
      lamp   1/256

      """,
  )
}

test "--camera-labels leaves a name alone, even if it looks like an f-stop" with scenarios {
  with_tool(() => {
    write_file("a.json", lamp_json.replace("face", "f/4+1/3"))
    expect run_command("a.json --target f/4+1/3 --camera-labels").stdout
      .contains("power for f/4.5 at f/4+1/3\n")
  })
}

test "an f-stop in neither spelling is refused, with or without --camera-labels" with scenarios {
  label = each("f/6.7", "f/5.0", "f/6.3+1/3")
  option = each("", " --camera-labels")
  misfit = "must be a standard f-stop, such as f/8 or f/5.6+1/3"
  with_tool(() => {
    expect run_command("lamp.json --target {label}{option}")
      == refused(2, "--target {misfit} (see --help)")

    write_file("a.json", lamp_json_wanting(label))
    expect run_command("a.json --solve{option}")
      == refused(1, "a.json: \"points[0].want\": {misfit}")
  })
}

test "for every f-stop, --camera-labels and how it's typed change nothing but its spelling"
    with scenarios {
  thirds = each(f_stop.widest..=f_stop.narrowest)
  (standard, camera) = (f_stop.label(thirds), f_stop.label(thirds, :camera))
  (typed_standard, typed_camera) = each(
    ("lamp.json --target {standard}", "lamp.json --target {camera}"),
    ("standard.json --solve", "camera.json --solve"),
  )

  with_tool(() => {
    write_file("standard.json", lamp_json_wanting(standard))
    write_file("camera.json", lamp_json_wanting(camera))
    plain = run_command(typed_standard)
    respelled = run_command("{typed_standard} --camera-labels")
    expect plain.stdout.contains(" {standard} ") and respelled.stdout.contains(" {camera} ")
    expect unspelled(respelled.stdout) == unspelled(plain.stdout)
    expect run_command(typed_camera) == plain
    expect run_command("{typed_camera} --camera-labels") == respelled
  })
}
