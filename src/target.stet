// Works out the power settings that give a wanted f-stop at the first marked point.
import unicode
import ./exposure { Camera }
import ./f_stop { Spelling, FStop }
import ./power { Level, Power }
import ./setup { Setup }

pub table Unreachable | message: Str {
  no_point            | "--target needs a marked point"
  no_light            | "no power setting meets --target, since no light reaches the first point"
}

// Returns by how many third stops to raise every light. Moving them together keeps the ratios.
fn shift_for(target: FStop, setup: Setup, camera: Camera) -> Int {
  point = setup.points.first() else fail Unreachable.no_point
  lux = setup.lux_at(point.meter(), camera.shutter)
  metered = camera.thirds(lux) else fail Unreachable.no_light
  target.thirds - metered
}

pub fn advice(target: FStop, setup: Setup, camera: Camera, spelling: Spelling = :standard) -> Text {
  shift = shift_for(target, setup, camera)
  label = f_stop.label(target.thirds, spelling)
  var rows: List<List<Text>> = [["light", "power for {label} at {setup.points[0].name}"]]
  for light in setup.lights { rows.push([light.name, setting(light.power.level + shift)]) }
  unicode.format_table(rows, [])
}

fn setting(level: Int) -> Text {
  if Level.of(level) is some(possible) { return "{Power { level: possible }}" }
  if level > power.highest {
    "out of range: {f_stop.stops_text(level - power.highest)} stops over full power"
  } else {
    "out of range: {f_stop.stops_text(power.lowest - level)} stops under {Power { level: power.lowest }}"
  }
}
