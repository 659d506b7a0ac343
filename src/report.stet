// The report: where each light is aimed, what a meter reads at each marked point, and the ratios
// between the points.
import unicode
import ./exposure { Camera }
import ./f_stop { Spelling }
import ./geometry { Meter }
import ./illuminance { Lux, Source }
import ./setup { Setup }

pub fn text(setup: Setup, camera: Camera, spelling: Spelling = :standard) -> Text {
  sources = setup.sources(camera.shutter)
  var sections: List<Text> = ["{camera}\n"]
  if not setup.lights.is_empty() { sections.push(lights_table(setup, sources)) }
  if not setup.points.is_empty() {
    sections.push(points_table(setup, sources, camera, spelling))
  }

  if setup.points.size >= 2 { sections.push(ratios_table(setup, sources)) }
  sections.join("\n")
}

fn lights_table(setup: Setup, sources: [Source]) -> Text {
  var rows: List<List<Text>> = [["light", "power", "aimed at"]]
  for i, light in setup.lights {
    rows.push([light.name, "{light.power}", aimed_at(sources[i])])
  }

  unicode.format_table(rows, [])
}

// Says where the middle of the beam lands, which shows up an angle with the wrong sign.
fn aimed_at(source: Source) -> Text {
  if source.is_behind_plane() { return "nothing: it's behind the plane" }
  if source.facing.z >= 0.0 { return "nothing: its axis misses the plane" }
  spot = source.center - source.facing * (source.center.z / source.facing.z)
  "{fixed(spot.x, 2)}, {fixed(spot.y, 2)}"
}

fn points_table(setup: Setup, sources: [Source], camera: Camera, spelling: Spelling) -> Text {
  var rows: List<List<Text>> = [["#", "point", "lux", "EV", "f-stop", "lit by"]]
  for i, point in setup.points {
    lux = illuminance.total(sources, point.meter())
    rows.push([
      "{i + 1}",
      point.name,
      lux_text(lux),
      camera.exposure_value(lux).map(value => fixed(value, 1)) else "-",
      camera.suggestion(lux, spelling),
      shares(setup, sources, point.meter(), lux),
    ])
  }

  unicode.format_table(rows, [:right, :left, :right, :right])
}

fn lux_text(lux: Lux) -> Text {
  if lux == 0.0 or lux >= 100.0 { return lux.to_fixed(0) }
  if lux < 0.01 { "<0.01" } else { lux.to_fixed(2) }
}

// Lists the lights that reach a meter, each with its part of the total.
fn shares(setup: Setup, sources: [Source], meter: Meter, total: Lux) -> Text {
  var parts = List<Text>()
  for i, light in setup.lights {
    lux = sources[i].lux_at(meter)
    if lux == 0.0 { continue }
    percent = 100.0 * lux / total
    parts.push("{light.name} {if percent < 1.0 { "<1" } else { percent.to_fixed(0) }}%")
  }

  parts.join(", ")
}

// Compares every pair of points.
fn ratios_table(setup: Setup, sources: [Source]) -> Text {
  luxes = setup.points.map(point => illuminance.total(sources, point.meter()))
  var rows: List<List<Text>> = [["brighter", "dimmer", "stops", "ratio"]]
  for i in 0..luxes.size {
    for j in i + 1..luxes.size {
      // Points within a thousandth of each other count as equally lit, and keep the setup's order.
      is_later_brighter = (luxes[j] - luxes[i]) * 1000.0 > luxes[i]
      (brighter, dimmer) = if is_later_brighter { (j, i) } else { (i, j) }
      (stops, ratio) = ratio_cells(luxes[brighter], luxes[dimmer])
      rows.push([setup.points[brighter].name, setup.points[dimmer].name, stops, ratio])
    }
  }

  unicode.format_table(rows, [:left, :left, :right, :right])
}

fn ratio_cells(brighter: Lux, dimmer: Lux) -> (Text, Text) {
  stops = exposure.stops_between(brighter, dimmer) else return ("-", "-")
  ratio = brighter / dimmer  // This overflows past 1,024 stops.
  (fixed(stops, 1), if ratio.is_finite() { "{ratio.to_fixed(1)}:1" } else { "-" })
}

// Like `to_fixed`, but a number that rounds to zero has no sign.
pub fn fixed(number: F64, places: Int) -> Text {
  require 0 <= places <= 15

  (number.round_to(places) + 0.0).to_fixed(places)
}
