// These tests run the real main on a simulated machine.
import file_details
import sim
import server/scenarios { CommandResult, read_file, read_file_bytes, run_command, write_file }
import ./samples {
  face_json, lamp_json, lamp_json_wanting, portrait_json, setup_json, shutter_speed, softbox_json,
  steady_lamp_json,
}

// Lights beside a subject, behind the plane, level with it and poking through it.
const all_around: Str = embed "../test/setups/all_around.json"

// Wants that can't all be met, with the fill locked.
const clashing: Str = embed "../test/setups/clashing.json"

// Two steady lights that mirror each other, and one behind the plane.
const mirrored: Str = embed "../test/setups/mirrored.json"

fn with_tool(scene: fn()) {
  files = [("portrait.json", portrait_json.bytes), ("lamp.json", lamp_json.bytes)]
  scenarios.run(main, autostart: false, files: files, scene)
}

// Runs the command on a setup, and expects it to print just this report.
fn expect_report(studio: Str, options: Str, report: Str) {
  with_tool(() => {
    write_file("setup.json", studio)
    expect run_command("setup.json {options}".trim())
      == CommandResult { exit_code: 0, stdout: report }
  })
}

fn refused(exit_code: u8, message: Str) -> CommandResult {
  CommandResult { exit_code, stderr: "lightplan: {message}\n" }
}

test "ISO moves a flash's f-stop, and shutter speed doesn't" with scenarios {
  with_tool(() => {
    expect run_command("portrait.json").stdout.contains("17249  12.8  f/5.6+2/3")
    expect run_command("portrait.json --shutter 1/30").stdout.contains("4140  10.7  f/5.6+2/3")
    expect run_command("portrait.json --iso 400").stdout.contains("17249  14.8  f/11+2/3")
  })
}

test "a target adds power settings to the report" with scenarios {
  with_tool(() => {
    expect run_command("portrait.json --target f/8+1/3").stdout.contains("\nkey     1/8+2/3\n")
    expect run_command("portrait.json --target f/7").exit_code == 2

    away =
      portrait_json.replace(`"pan": 50`, `"pan": 230`).replace("-35", "145").replace("0.35", "-1")
    write_file("away.json", away)
    expect run_command("away.json --target f/8")
      == refused(1, "no power setting meets --target, since no light reaches the first point")
  })
}

test "the power for a target follows the ISO and the shutter speed" with scenarios {
  (camera, power) = each(
    ("--shutter 1/100", "1/4"),
    ("--shutter 1/100 --iso 200", "1/8"),
    ("--shutter 1/25", "1/16"),
    ("--shutter 1/25 --iso 800", "1/128"),
  )

  with_tool(() => {
    expect run_command("lamp.json --target f/8 {camera}").stdout.ends_with("\nlamp   {power}\n")
  })
}

test "the map follows the ISO, the shutter speed and the size" with scenarios {
  camera = Camera { iso: 800, shutter: shutter_speed("1/25") }
  expected = light_map.draw(samples.lamp(), camera, 120).ppm()
  with_tool(() => {
    expect run_command("lamp.json --iso 800 --shutter 1/25 --map a.ppm --size 120").exit_code == 0
    expect read_file_bytes("a.ppm") == expected
  })
}

test "a map is saved beside the same report, and never over the setup" with scenarios {
  with_tool(() => {
    expect run_command("portrait.json --map a.ppm --size 100") == run_command("portrait.json")
    expect read_file_bytes("a.ppm") is some(ppm) and ppm.starts_with("P6\n")

    expect run_command("portrait.json --map ./portrait.json")
      == refused(2, "--map would overwrite the setup file")
    expect read_file("portrait.json") == portrait_json
    expect run_command("portrait.json --map missing/a.ppm --size 100")
      == refused(3, `"missing/a.ppm": no such file or folder`)
  })
}

test "a run that's refused leaves the last map alone" with scenarios {
  with_tool(() => {
    write_file("a.ppm", "P6 the last map")
    write_file("dark.json", lamp_json.replace("64000", "0"))
    expect run_command("dark.json --target f/8 --map a.ppm --size 100").exit_code == 1
    expect read_file("a.ppm") == "P6 the last map"

    expect run_command("dark.json --map a.ppm --size 100").exit_code == 0
    expect read_file_bytes("a.ppm") is some(ppm) and ppm.starts_with("P6\n")
  })
}

test "a mistake gets a message and an exit code" with scenarios {
  with_tool(() => {
    write_file("bad.json", portrait_json.replace("0.18", "0"))
    expect run_command("bad.json")
      == refused(1, `bad.json: "lights[2].shape.diameter": must be from 0.001 to 100 meters`)
    expect run_command("x") == refused(2, `"x": no such file or folder`)
    expect run_command("portrait.json --iso 0").exit_code == 2
    expect run_command("portrait.json --shutter 1/0").exit_code == 2
    expect run_command("--help").stdout.contains("usage")
  })
}

test "the report and the target use the readings of points that stand out and turn" with scenarios {
  expect_report(
    face_json,
    "--target f/11",
    """
      ISO 100, 1/125 s

      light  power  aimed at
      key    1/8    2.00, 0.68
      fill   1/8    -0.82, 1.60
      back   1/8    0.00, 1.59
      hair   1/8    nothing: its axis misses the plane

      #  point           lux    EV  f-stop     lit by
      1  lit cheek     21813  13.1  f/8        key 95%, fill 5%
      2  shadow cheek   6396  11.3  f/4+1/3    fill 100%, hair <1%
      3  backdrop      31261  13.6  f/8+2/3    key 15%, fill 7%, back 72%, hair 6%
      4  hair          15826  12.6  f/5.6+2/3  key 1%, hair 99%

      brighter   dimmer        stops  ratio
      lit cheek  shadow cheek    1.8  3.4:1
      backdrop   lit cheek       0.5  1.4:1
      lit cheek  hair            0.5  1.4:1
      backdrop   shadow cheek    2.3  4.9:1
      hair       shadow cheek    1.3  2.5:1
      backdrop   hair            1.0  2.0:1

      light  power for f/11 at lit cheek
      key    1/4
      fill   1/4
      back   1/4
      hair   1/4

      """,
  )
}

test "only what's in front of both the meter and the plane counts" with scenarios {
  expect_report(
    all_around,
    "",
    """
      ISO 100, 1/125 s

      light   power  aimed at
      side    1/1    nothing: its axis misses the plane
      behind  1/1    nothing: it's behind the plane
      level   1/1    nothing: it's behind the plane
      poking  1/1    nothing: its axis misses the plane

      #  point            lux   EV  f-stop     lit by
      1  nose             112  5.5  f/0.5+2/3  side 100%
      2  ear             1130  8.8  f/2        side 100%
      3  nape             349  7.1  f/1        side 32%, poking 68%
      4  into the plane     0    -  no light

      brighter  dimmer          stops   ratio
      ear       nose              3.3  10.1:1
      nape      nose              1.6   3.1:1
      nose      into the plane      -       -
      ear       nape              1.7   3.2:1
      ear       into the plane      -       -
      nape      into the plane      -       -

      """,
  )
}

test "solving the face gives the report that README.md shows" with scenarios {
  expect_report(
    face_json,
    "--solve",
    """
      ISO 100, 1/125 s

      light  power      aimed at
      key    1/8        2.00, 0.68
      fill   1/16+2/3   -0.82, 1.60
      back   1/128+1/3  0.00, 1.59
      hair   1/8+2/3    nothing: its axis misses the plane

      #  point           lux    EV  f-stop   lit by
      1  lit cheek     21603  13.1  f/8      key 96%, fill 4%
      2  shadow cheek   5077  11.0  f/4      fill 100%, hair <1%
      3  backdrop      11049  12.1  f/5.6    key 42%, fill 16%, back 16%, hair 26%
      4  hair          24998  13.3  f/8+1/3  key <1%, hair 99%

      brighter   dimmer        stops  ratio
      lit cheek  shadow cheek    2.1  4.3:1
      lit cheek  backdrop        1.0  2.0:1
      hair       lit cheek       0.2  1.2:1
      backdrop   shadow cheek    1.1  2.2:1
      hair       shadow cheek    2.3  4.9:1
      hair       backdrop        1.2  2.3:1

      point         want     gets     miss
      lit cheek     f/8      f/8      none
      shadow cheek  f/4      f/4      none
      backdrop      f/5.6    f/5.6    none
      hair          f/8+1/3  f/8+1/3  none

      """,
  )
}

test "earlier wants come first, and a locked light stays as it is" with scenarios {
  expect_report(
    clashing,
    "--solve --iso 200",
    """
      ISO 200, 1/125 s

      light  power      aimed at
      key    1/8        2.00, 0.68
      fill   1/16       -0.82, 1.60
      back   1/256+2/3  0.00, 1.59

      #  point           lux    EV  f-stop     lit by
      1  lit cheek     21305  14.1  f/11       key 98%, fill 2%
      2  backdrop       6901  12.4  f/5.6+1/3  key 67%, fill 17%, back 16%
      3  shadow cheek   3198  11.3  f/4+1/3    fill 100%
      4  nose          18816  13.9  f/11       key 79%, fill 21%

      brighter   dimmer        stops  ratio
      lit cheek  backdrop        1.6  3.1:1
      lit cheek  shadow cheek    2.7  6.7:1
      lit cheek  nose            0.2  1.1:1
      backdrop   shadow cheek    1.1  2.2:1
      nose       backdrop        1.4  2.7:1
      nose       shadow cheek    2.6  5.9:1

      point         want  gets       miss
      lit cheek     f/11  f/11       none
      backdrop      f/2   f/5.6+1/3  3.3 stops over
      shadow cheek  f/8   f/4+1/3    1.7 stops under

      """,
  )
}

test "a tie leaves the first light lower, and a light that can't help stays put" with scenarios {
  expect_report(
    mirrored,
    "--solve --shutter 1/8",
    """
      ISO 100, 1/8 s

      light  power    aimed at
      left   1/4      0.15, 1.50
      right  1/4+1/3  -0.15, 1.50
      spare  1/2      nothing: it's behind the plane

      #  point  lux   EV  f-stop   lit by
      1  label  364  7.2  f/4+1/3  left 44%, right 56%

      point  want     gets     miss
      label  f/4+1/3  f/4+1/3  none

      """,
  )
}

test "the found powers, written into the setup, give the same report and map" with scenarios {
  var by_hand = face_json.replace(`32}, "power": "1/8"`, `32}, "power": "1/16+2/3"`)
  by_hand = by_hand.replace(`36}, "power": "1/8"`, `36}, "power": "1/128+1/3"`)
  by_hand = by_hand.replace(`28}, "power": "1/8"`, `28}, "power": "1/8+2/3"`)
  with_tool(() => {
    write_file("face.json", face_json)
    write_file("by_hand.json", by_hand)
    solved = run_command("face.json --solve --map solved.ppm --size 100")
    plain = run_command("by_hand.json --map plain.ppm --size 100")
    expect solved.stdout.starts_with("{plain.stdout}\npoint ")
    expect read_file_bytes("solved.ppm") is some(ppm) and read_file_bytes("plain.ppm") == ppm
    expect run_command("by_hand.json --solve") == solved
  })
}

test "only --solve heeds a want or a lock" with scenarios {
  unheeded = clashing.replace(`, "locked": true`, "").replace(`, "want": "f/11"`, "")
  with_tool(() => {
    write_file("a.json", clashing)
    write_file("b.json", unheeded)
    expect run_command("a.json --target f/16") == run_command("b.json --target f/16")
    expect run_command("a.json --target f/16").stdout.contains("\nfill   1/4\n")
  })
}

test "a setup that can't be solved gets no report and no map" with scenarios {
  key = `{"name": "key", "position": [-1.1, 2.1, 3.1], "output": {"guide_number": 40},`
    + `"shape": {"type": "softbox", "width": 0.6, "height": 0.9}},`
  nape = `{"name": "nape", "position": [0, 1.6, 1.9], "facing": {"pan": 180}, "want": "f/4"},`
  (studio, message) = each(
    ("{portrait_json}", "--solve needs a point that has a want"),
    (
      clashing.replace(`"points": [`, `"points": [` + nape + nape.replace("nape", "neck")),
      "--solve can't meet the want of nape, since no light reaches it",
    ),
    (
      face_json.replace(`"lights": [`, `"lights": [` + key.repeat(3)),
      "--solve can set 6 lights at most, and 7 are unlocked, so lock some",
    ),
  )

  with_tool(() => {
    write_file("setup.json", studio)
    expect run_command("setup.json --solve --map a.ppm --size 100") == refused(1, message)
    expect read_file_bytes("a.ppm") is none
  })
}

test "--solve and --target don't go together" with scenarios {
  with_tool(() => {
    write_file("face.json", face_json)
    outcome = run_command("face.json --solve --target f/8")
    expect (outcome.exit_code, outcome.stdout) == (2, "")
    expect outcome.stderr.contains("--solve and --target can't be used together")
  })
}

test "--target takes a camera's label, and the report writes the standard one" with scenarios {
  expect_report(
    setup_json([steady_lamp_json(64_000, "1/16")], [`{"name": "face", "position": [0, 0]}`]),
    "--target f/7.1",
    """
      ISO 100, 1/125 s

      light  power  aimed at
      lamp   1/16   0.00, 0.00

      #  point   lux    EV  f-stop     lit by
      1  face   4000  10.6  f/2.8+2/3  lamp 100%

      light  power for f/5.6+2/3 at face
      lamp   1/4

      """,
  )
}

test "a want takes a camera's label, and the report writes the standard one" with scenarios {
  expect_report(
    setup_json(
      [steady_lamp_json(64_000, "1/16")],
      [
        `{"name": "face", "position": [0, 0], "want": "f/10"}`,
        `{"name": "wall", "position": [1, 0], "want": "f/3.5"}`,
      ],
    ),
    "--solve",
    """
      ISO 100, 1/125 s

      light  power  aimed at
      lamp   1/2    0.00, 0.00

      #  point    lux    EV  f-stop   lit by
      1  face   31999  13.6  f/8+2/3  lamp 100%
      2  wall    8000  11.6  f/4+2/3  lamp 100%

      brighter  dimmer  stops  ratio
      face      wall      2.0  4.0:1

      point  want       gets     miss
      face   f/8+2/3    f/8+2/3  none
      wall   f/2.8+2/3  f/4+2/3  1.0 stops over

      """,
  )
}

test "--camera-labels respells the points' f-stops and the target" with scenarios {
  expect_report(
    face_json,
    "--target f/5.6+1/3 --camera-labels",
    """
      ISO 100, 1/125 s

      light  power  aimed at
      key    1/8    2.00, 0.68
      fill   1/8    -0.82, 1.60
      back   1/8    0.00, 1.59
      hair   1/8    nothing: its axis misses the plane

      #  point           lux    EV  f-stop  lit by
      1  lit cheek     21813  13.1  f/8     key 95%, fill 5%
      2  shadow cheek   6396  11.3  f/4.5   fill 100%, hair <1%
      3  backdrop      31261  13.6  f/10    key 15%, fill 7%, back 72%, hair 6%
      4  hair          15826  12.6  f/7.1   key 1%, hair 99%

      brighter   dimmer        stops  ratio
      lit cheek  shadow cheek    1.8  3.4:1
      backdrop   lit cheek       0.5  1.4:1
      lit cheek  hair            0.5  1.4:1
      backdrop   shadow cheek    2.3  4.9:1
      hair       shadow cheek    1.3  2.5:1
      backdrop   hair            1.0  2.0:1

      light  power for f/6.3 at lit cheek
      key    1/16+1/3
      fill   1/16+1/3
      back   1/16+1/3
      hair   1/16+1/3

      """,
  )
}

test "--camera-labels respells what's wanted and what it gets" with scenarios {
  var studio = face_json.replace(`"f/8"`, `"f/9"`).replace(`"f/4"`, `"f/4+2/3"`)
  studio = studio.replace(`"f/5.6"`, `"f/6.3"`).replace(`"f/8+1/3"`, `"f/13"`)
  expect_report(
    studio,
    "--solve --camera-labels",
    """
      ISO 100, 1/125 s

      light  power      aimed at
      key    1/8+1/3    2.00, 0.68
      fill   1/8+1/3    -0.82, 1.60
      back   1/256+1/3  0.00, 1.59
      hair   1/4+1/3    nothing: its axis misses the plane

      #  point           lux    EV  f-stop  lit by
      1  lit cheek     27483  13.4  f/9     key 95%, fill 5%
      2  shadow cheek   8059  11.7  f/5     fill 100%, hair <1%
      3  backdrop      14087  12.5  f/6.3   key 42%, fill 20%, back 6%, hair 32%
      4  hair          39613  14.0  f/11    key <1%, hair 99%

      brighter   dimmer        stops  ratio
      lit cheek  shadow cheek    1.8  3.4:1
      lit cheek  backdrop        1.0  2.0:1
      hair       lit cheek       0.5  1.4:1
      backdrop   shadow cheek    0.8  1.7:1
      hair       shadow cheek    2.3  4.9:1
      hair       backdrop        1.5  2.8:1

      point         want   gets   miss
      lit cheek     f/9    f/9    none
      shadow cheek  f/5    f/5    none
      backdrop      f/6.3  f/6.3  none
      hair          f/13   f/11   0.3 stops under

      """,
  )
}

test "--camera-labels has a camera's exceptions, and keeps the words for the dark" with scenarios {
  expect_report(
    setup_json(
      [steady_lamp_json(4_000, "1/1")],
      [
        `{"name": "near", "position": [0, 0]}`,
        `{"name": "far", "position": [1.3, 0]}`,
        `{"name": "corner", "position": [4, 0]}`,
        `{"name": "back", "position": [0, 0], "facing": {"pan": 180}}`,
      ],
    ),
    "--camera-labels",
    """
      ISO 100, 1/125 s

      light  power  aimed at
      lamp   1/1    0.00, 0.00

      #  point     lux    EV  f-stop    lit by
      1  near     4000  10.6  f/3.5     lamp 100%
      2  far       553   7.8  f/1.2     lamp 100%
      3  corner  13.84   2.5  too dark  lamp 100%
      4  back        0     -  no light

      brighter  dimmer  stops    ratio
      near      far       2.9    7.2:1
      near      corner    8.2  289.0:1
      near      back        -        -
      far       corner    5.3   39.9:1
      far       back        -        -
      corner    back        -        -

      """,
  )
}

test "--camera-labels goes to the end of the series, and then it's too bright" with scenarios {
  expect_report(
    setup_json(
      [steady_lamp_json(64_000, "1/1")],
      [
        `{"name": "face", "position": [0, 0]}`,
        `{"name": "shoulder", "position": [0.6, 0]}`,
        `{"name": "wall", "position": [3, 0]}`,
      ],
    ),
    "--shutter 8 --target f/29 --camera-labels",
    """
      ISO 100, 8 s

      light  power  aimed at
      lamp   1/1    0.00, 0.00

      #  point       lux    EV  f-stop      lit by
      1  face      63998  14.6  too bright  lamp 100%
      2  shoulder  34602  13.8  f/323       lamp 100%
      3  wall        640   8.0  f/45        lamp 100%

      brighter  dimmer    stops    ratio
      face      shoulder    0.9    1.8:1
      face      wall        6.6  100.0:1
      shoulder  wall        5.8   54.1:1

      light  power for f/29 at face
      lamp   1/256

      """,
  )
}

test "any other spelling is refused, with or without --camera-labels" with scenarios {
  label = each("f/6.7", "f/5.0", "f/6.3+1/3")
  option = each("", " --camera-labels")
  misfit = "must be a standard f-stop, such as f/8 or f/5.6+1/3"
  with_tool(() => {
    expect run_command("lamp.json --target {label}{option}")
      == refused(2, "--target {misfit} (see --help)")

    write_file("a.json", lamp_json_wanting(label))
    expect run_command("a.json --solve{option}")
      == refused(1, "a.json: \"points[0].want\": {misfit}")
  })
}

// Returns the words of each line of a report, with each f-stop turned into its count of thirds.
fn unspelled(report: Str) -> List<List<Text>> {
  report.lines().map(line => {
    line.words().map(word => f_stop.parse(word).map(thirds => "({thirds})") else "{word}")
  })
}

test "for every f-stop, neither the option nor how it's typed changes anything else"
    with scenarios {
  thirds = each(f_stop.widest..=f_stop.narrowest)
  (standard, camera) = (f_stop.label(thirds), f_stop.label(thirds, :camera))
  (typed_standard, typed_camera) = each(
    ("lamp.json --target {standard}", "lamp.json --target {camera}"),
    ("standard.json --solve", "camera.json --solve"),
  )

  with_tool(() => {
    write_file("standard.json", lamp_json_wanting(standard))
    write_file("camera.json", lamp_json_wanting(camera))
    plain = run_command(typed_standard)
    respelled = run_command("{typed_standard} --camera-labels")
    expect plain.stdout.contains(" {standard} ") and respelled.stdout.contains(" {camera} ")
    expect unspelled(respelled.stdout) == unspelled(plain.stdout)
    expect run_command(typed_camera) == plain
    expect run_command("{typed_camera} --camera-labels") == respelled
  })
}

test "--camera-labels leaves the map alone" with scenarios {
  command = each("face.json --size 100", "face.json --size 100 --solve")
  with_tool(() => {
    write_file("face.json", face_json)
    expect run_command("{command} --map plain.ppm").exit_code == 0
    expect run_command("{command} --map respelled.ppm --camera-labels").exit_code == 0
    expect read_file_bytes("plain.ppm") is some(ppm) and read_file_bytes("respelled.ppm") == ppm
  })
}

test "--camera-labels leaves a name alone, even if it looks like an f-stop" with scenarios {
  with_tool(() => {
    write_file("a.json", lamp_json.replace("face", "f/4+1/3"))
    expect run_command("a.json --target f/4+1/3 --camera-labels").stdout
      .contains("power for f/4.5 at f/4+1/3\n")
  })
}

fn not_a_ppm(name: Str) -> CommandResult {
  refused(2, "--map would overwrite {name}, which isn't a PPM")
}

test "--map *.json leaves the first setup alone, and an old picture is replaced" with scenarios {
  key = softbox_json("key", `"position": [-1, 1.6, 2], "aim": {"pan": 30}, "power": "1/8"`)
  cheek = setup_json([key], [`{"name": "cheek", "position": [0, 1.6]}`])
  report = """
    ISO 100, 1/125 s

    light  power  aimed at
    key    1/8    0.15, 1.60

    #  point   lux    EV  f-stop  lit by
    1  cheek  5261  11.0  f/4     key 100%

    """

  map = light_map.draw(setup.parse(cheek), Camera {}, 100).ppm()
  with_tool(() => {
    write_file("face.json", cheek)
    expect run_command("--map face.json portrait.json") == not_a_ppm("face.json")
    expect read_file("face.json") == cheek

    write_file("old.ppm", "P6\n1 1\n255\nabc")
    expect run_command("face.json --map old.ppm --size 100")
      == CommandResult { exit_code: 0, stdout: report }
    expect read_file_bytes("old.ppm") == map
  })
}

// Expects a map to be saved over these contents just if they're replaceable.
fn expect_map_over(name: Str, contents: [u8], is_replaceable: Bool) {
  with_tool(() => {
    write_file(name, contents)
    outcome = run_command("lamp.json --map {name} --size 100")
    if is_replaceable {
      expect outcome == run_command("lamp.json --map new.ppm --size 100")
      expect read_file_bytes(name) is some(ppm) and read_file_bytes("new.ppm") == ppm
    } else {
      expect outcome == not_a_ppm(name)
      expect read_file_bytes(name) is some(kept) and kept == contents
    }
  })
}

test "a map replaces just what's empty or begins as a PPM, whatever its name" (rest: List<u8>)
    with scenarios {
  set_time_limit(120s)
  name = sim.one_of(["a.ppm", "a.json", "a"])
  start = sim.one_of(["", "P", "P3", "P6", "P5", "p6", " P6", "P66"])
  contents = concat([start, sim.one_of(["", " ", "\n", "#"]), rest])
  is_ppm = ["P3", "P6"].any(magic => {
    [9, 10, 11, 12, 13, 32].any(space => contents.starts_with(concat([magic, [u8(space)]])))
  })

  expect_map_over(name, contents, contents.is_empty() or is_ppm)
}

test "a PPM's magic number needs white space after it, of any kind" with scenarios {
  (contents, is_replaceable) = each(
    ("", true),
    ("P3 ", true),
    ("P3\t", true),
    ("P6\r\n", true),
    ("P6\u{b}", true),
    ("P6\u{c}", true),
    ("\n", false),
    ("P6", false),
    ("P6#", false),
    ("P3P policy", false),
    ("P5\n1 1\n255\na", false),
  )

  expect_map_over("a.ppm", contents, is_replaceable)
}

test "a file that can't be read is left alone, even if it's a PPM or empty" with scenarios {
  contents = each("P6\n1 1\n255\nabc", "", "notes")
  with_tool(() => {
    write_file("a.ppm", contents)
    file_details.chmod("a.ppm", 0o200)
    expect run_command("lamp.json --map a.ppm --size 100")
      == refused(2, `--map won't replace a file that it can't read: "a.ppm": access is denied`)
    expect read_file("a.ppm") == contents
  })
}

test "--solve refuses a want at a point that's edge-on to the only light" with scenarios {
  key = softbox_json("key", `"position": [1.4, 0, 1], "aim": {"pan": 45}`, height: 0.6)
  studio = setup_json(
    [key],
    [
      `{"name": "hem", "position": [0.4, 0], "want": "f/8"}`,
      `{"name": "shoe", "position": [2, 0], "want": "f/5.6"}`,
    ],
  )

  with_tool(() => {
    write_file("setup.json", studio)
    expect run_command("setup.json --solve")
      == refused(1, "--solve can't meet the want of hem, since no light reaches it")
    expect run_command("setup.json --target f/8")
      == refused(1, "no power setting meets --target, since no light reaches the first point")
  })
}

test "--solve refuses a want where the only light just touches the horizon" with scenarios {
  key = softbox_json("key", `"position": [0.1, 1.6, 3]`)
  studio = setup_json(
    [key],
    [
      `{"name": "ear", "position": [1.4, 1.6, 2], "facing": {"pan": 45}, "want": "f/8"}`,
      `{"name": "backdrop", "position": [0, 1.6], "want": "f/4"}`,
    ],
  )

  with_tool(() => {
    write_file("setup.json", studio)
    expect run_command("setup.json --solve")
      == refused(1, "--solve can't meet the want of ear, since no light reaches it")
  })
}

test "a point that touches a light's face gets nothing from it" with scenarios {
  key = softbox_json(
    "key",
    `"position": [0.4, 0, 0.3], "aim": {"pan": -45}`,
    width: 1.0,
    height: 1.0,
  )
  expect_report(
    setup_json(
      [key],
      [
        `{"name": "touching", "position": [0.7, 0]}`,
        `{"name": "in front", "position": [0.699, 0]}`,
        `{"name": "behind", "position": [0.701, 0]}`,
      ],
    ),
    "",
    """
      ISO 100, 1/125 s

      light  power  aimed at
      key    1/1    0.10, 0.00

      #  point        lux    EV  f-stop    lit by
      1  touching       0     -  no light
      2  in front  656661  18.0  f/45      key 100%
      3  behind         0     -  no light

      brighter  dimmer    stops  ratio
      in front  touching      -      -
      touching  behind        -      -
      in front  behind        -      -

      """,
  )
}

test "mirror images keep their order in the ratios, however faintly they're lit" with scenarios {
  strobe = `"shape": {"type": "strobe", "diameter": 0.005}, "output": {"guide_number": 28}`
  expect_report(
    """
      \{"plane": \{"left": -1, "right": 1, "bottom": 0, "top": 2},
       "lights": [
        \{"name": "left", "position": [-0.9, 1.5, 4.7], "aim": \{"pan": 70, "tilt": 35}, {strobe}},
        \{"name": "right", "position": [0.9, 1.5, 4.7], "aim": \{"pan": -70, "tilt": 35}, {strobe}}],
       "points": [\{"name": "A", "position": [-0.9, 1.3, 0.2], "facing": \{"pan": -90}},
                  \{"name": "B", "position": [0.9, 1.3, 0.2], "facing": \{"pan": 90}}]}
      """,
    "",
    """
      ISO 100, 1/125 s

      light  power  aimed at
      left   1/1    12.01, 11.12
      right  1/1    -12.01, 11.12

      #  point   lux    EV  f-stop    lit by
      1  A      0.23  -3.4  too dark  left 100%
      2  B      0.23  -3.4  too dark  right 100%

      brighter  dimmer  stops  ratio
      A         B         0.0  1.0:1

      """,
  )
}

test "a later point comes first only if it has over a thousandth more light" with scenarios {
  key = softbox_json("key", `"position": [0, 1, 2], "power": "1/8"`, height: 0.6)
  expect_report(
    setup_json(
      [key],
      [
        `{"name": "A", "position": [0.06, 1]}`,
        `{"name": "B", "position": [0.02, 1]}`,
        `{"name": "C", "position": [0, 1]}`,
      ],
    ),
    "",
    """
      ISO 100, 1/125 s

      light  power  aimed at
      key    1/8    0.00, 1.00

      #  point   lux    EV  f-stop   lit by
      1  A      7421  11.5  f/4+2/3  key 100%
      2  B      7432  11.5  f/4+2/3  key 100%
      3  C      7434  11.5  f/4+2/3  key 100%

      brighter  dimmer  stops  ratio
      B         A         0.0  1.0:1
      C         A         0.0  1.0:1
      B         C         0.0  1.0:1

      """,
  )
}
