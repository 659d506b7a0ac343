import ./f_stop { FStop, Thirds }
import ./power { Level, Power }
import ./samples { face, lamp_json_wanting }

// Solves for one want, and returns its row. At 64,000 candela, full power gives f/11+2/3.
fn lamp_row(candela: Str, want: Str) -> Text {
  text = lamp_json_wanting(want).replace("64000", candela)
  rows = misses_table(solved(setup.parse(text), Camera {}), Camera {}).lines()
  rows[1].words().map(word => "{word}").join(" ")
}

test "a miss is in stops, and counts on past the ends of the series" {
  expect lamp_row("64000", "f/8") == "face f/8 f/8 none"
  expect lamp_row("64000", "f/22") == "face f/22 f/11+2/3 1.3 stops under"
  expect lamp_row("64000", "f/0.5+1/3") == "face f/0.5+1/3 f/0.5+2/3 0.3 stops over"
  expect lamp_row("15.625", "f/1") == "face f/1 too dark 4.3 stops under"
}

test "a light that rounds to nothing at its written power still reaches the point" {
  expect lamp_row("1e-323", "f/1").starts_with("face f/1 too dark ")
}

test "a wanted point with no light has no number for its miss" {
  var setup = face()
  setup.points[0].want = FStop { thirds: 0 }
  setup.lights = []
  expect misses_table(setup, Camera {}).lines()[1] == "lit cheek     f/1      no light  -"
}

test "there has to be a want, and light at each wanted point" {
  var setup = face()
  setup.lights = setup.lights[..1]
  expect solved(setup, Camera {}) fails :no_light("shadow cheek")
  setup.points[1].want = none
  expect solved(setup, Camera {}) succeeds
  setup.lights = []
  expect solved(setup, Camera {}) fails :no_light("lit cheek")
  for edit point in setup.points { point.want = none }
  expect solved(setup, Camera {}) fails :no_want
}

test "six lights may be unlocked, and any number locked" {
  var setup = face()
  setup.points = setup.points[..1]
  key = setup.lights[0]
  setup.lights = List.filled(7, key)
  expect solved(setup, Camera {}) fails :too_many_unlocked(7)
  setup.lights = List.filled(9, Light { ..key, locked: true }) + List.filled(6, key)
  expect solved(setup, Camera {}) succeeds
  setup.lights = List.filled(9, Light { ..key, locked: true })
  expect solved(setup, Camera {}) == setup
}

test "only unlocked powers change, and solving again changes nothing" (
  lights: [(Level, Bool); 4],
  wants: [Thirds; 4],
  iso: exposure.Iso,
) {
  var setup = face()
  for i, (level, locked) in lights {
    setup.lights[i].power = Power { level }
    setup.lights[i].locked = locked
    setup.points[i].want = FStop { thirds: wants[i] }
  }

  found = solved(setup, Camera { iso })
  expect solved(found, Camera { iso }) == found
  for i, edit light in setup.lights {
    if not light.locked { light.power = found.lights[i].power }
  }

  expect found == setup
}
