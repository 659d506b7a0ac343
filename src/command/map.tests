// The command with --map: what it saves, and which files it may replace.
import file_details
import sim
import server/scenarios { CommandResult, read_file, read_file_bytes, run_command, write_file }
import /src/exposure { Camera }
import /src/light_map
import /src/main { refused, with_tool }
import /src/samples { face_json, lamp_json, portrait_json, setup_json, shutter_speed, softbox_json }
import /src/setup

fn not_a_ppm(name: Str) -> CommandResult {
  refused(2, "--map would overwrite {name}, which isn't a PPM")
}

// Expects a map to be saved over these contents just if they're replaceable.
fn expect_map_over(name: Str, contents: [u8], is_replaceable: Bool) {
  with_tool(() => {
    write_file(name, contents)
    outcome = run_command("lamp.json --map {name} --size 100")
    if is_replaceable {
      expect outcome == run_command("lamp.json --map new.ppm --size 100")
      expect read_file_bytes(name) is some(ppm) and read_file_bytes("new.ppm") == ppm
    } else {
      expect outcome == not_a_ppm(name)
      expect read_file_bytes(name) is some(kept) and kept == contents
    }
  })
}

test "the map follows the ISO, the shutter speed and the size" with scenarios {
  camera = Camera { iso: 800, shutter: shutter_speed("1/25") }
  expected = light_map.draw(samples.lamp(), camera, 120).ppm()
  with_tool(() => {
    expect run_command("lamp.json --iso 800 --shutter 1/25 --map a.ppm --size 120").exit_code == 0
    expect read_file_bytes("a.ppm") == expected
  })
}

test "--camera-labels leaves the map alone" with scenarios {
  command = each("face.json --size 100", "face.json --size 100 --solve")
  with_tool(() => {
    write_file("face.json", face_json)
    expect run_command("{command} --map plain.ppm").exit_code == 0
    expect run_command("{command} --map respelled.ppm --camera-labels").exit_code == 0
    expect read_file_bytes("plain.ppm") is some(ppm) and read_file_bytes("respelled.ppm") == ppm
  })
}

test "a map is saved beside the same report, and never over the setup" with scenarios {
  with_tool(() => {
    expect run_command("portrait.json --map a.ppm --size 100") == run_command("portrait.json")
    expect read_file_bytes("a.ppm") is some(ppm) and ppm.starts_with("P6\n")

    expect run_command("portrait.json --map ./portrait.json")
      == refused(2, "--map would overwrite the setup file")
    expect read_file("portrait.json") == portrait_json
    expect run_command("portrait.json --map missing/a.ppm --size 100")
      == refused(3, `"missing/a.ppm": no such file or folder`)
    expect read_file_bytes("missing/a.ppm") is none
  })
}

test "a setup with no lights and no points still gets a map" with scenarios {
  dark = `{"plane": {"left": -2, "right": 2, "bottom": 0, "top": 2.5}, "lights": []}`
  with_tool(() => {
    write_file("dark.json", dark)
    expect run_command("dark.json --map dark.ppm --size 100")
      == CommandResult { exit_code: 0, stdout: "ISO 100, 1/125 s\n" }
    expect read_file_bytes("dark.ppm") == light_map.draw(setup.parse(dark), Camera {}, 100).ppm()
  })
}

test "a run that's refused leaves the last map alone" with scenarios {
  with_tool(() => {
    write_file("a.ppm", "P6 the last map")
    write_file("dark.json", lamp_json.replace("64000", "0"))
    expect run_command("dark.json --target f/8 --map a.ppm --size 100").exit_code == 1
    expect read_file("a.ppm") == "P6 the last map"

    expect run_command("dark.json --map a.ppm --size 100").exit_code == 0
    expect read_file_bytes("a.ppm") is some(ppm) and ppm.starts_with("P6\n")
  })
}

test "--map *.json leaves the first setup alone, and an old picture is replaced" with scenarios {
  key = softbox_json("key", `"position": [-1, 1.6, 2], "aim": {"pan": 30}, "power": "1/8"`)
  cheek = setup_json([key], [`{"name": "cheek", "position": [0, 1.6]}`])
  report = """
    ISO 100, 1/125 s

    light  power  aimed at
    key    1/8    0.15, 1.60

    #  point   lux    EV  f-stop  lit by
    1  cheek  5261  11.0  f/4     key 100%

    """

  map = light_map.draw(setup.parse(cheek), Camera {}, 100).ppm()
  with_tool(() => {
    write_file("face.json", cheek)
    expect run_command("--map face.json portrait.json") == not_a_ppm("face.json")
    expect read_file("face.json") == cheek

    write_file("old.ppm", "P6\n1 1\n255\nabc")
    expect run_command("face.json --map old.ppm --size 100")
      == CommandResult { exit_code: 0, stdout: report }
    expect read_file_bytes("old.ppm") == map
  })
}

test "a map replaces just what's empty or begins as a PPM, whatever its name" (rest: List<u8>)
    with scenarios {
  set_time_limit(120s)
  name = sim.one_of(["a.ppm", "a.json", "a"])
  start = sim.one_of(["", "P", "P3", "P6", "P5", "p6", " P6", "P66"])
  contents = concat([start, sim.one_of(["", " ", "\n", "#"]), rest])
  is_ppm = ["P3", "P6"].any(magic => {
    [9, 10, 11, 12, 13, 32].any(space => contents.starts_with(concat([magic, [u8(space)]])))
  })

  expect_map_over(name, contents, contents.is_empty() or is_ppm)
}

test "a PPM's magic number needs white space after it, of any kind" with scenarios {
  (contents, is_replaceable) = each(
    ("", true),
    ("P3 ", true),
    ("P3\t", true),
    ("P6\r\n", true),
    ("P6\u{b}", true),
    ("P6\u{c}", true),
    ("\n", false),
    ("P6", false),
    ("P6#", false),
    ("P3P policy", false),
    ("P5\n1 1\n255\na", false),
  )

  expect_map_over("a.ppm", contents, is_replaceable)
}

test "a file that can't be read is left alone, even if it's a PPM or empty" with scenarios {
  contents = each("P6\n1 1\n255\nabc", "", "notes")
  with_tool(() => {
    write_file("a.ppm", contents)
    file_details.chmod("a.ppm", 0o200)
    expect run_command("lamp.json --map a.ppm --size 100")
      == refused(2, `--map won't replace a file that it can't read: "a.ppm": access is denied`)
    expect read_file("a.ppm") == contents
  })
}
