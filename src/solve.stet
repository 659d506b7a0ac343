// Finds the powers that come nearest to what each point should read, and says how near that is.
import unicode
import ./dials
import ./exposure { Camera }
import ./f_stop { Spelling }
import ./gauge { Gauge }
import ./illuminance
import ./power
import ./search
import ./setup { Light, Setup }

pub type Unsolvable = no_want | no_light(point_name: Text) | too_many_unlocked(Int)

pub fn Unsolvable.message(self) -> Text {
  match self {
    :no_want => "--solve needs a point that has a want"
    :no_light(name) => "--solve can't meet the want of {name}, since no light reaches it"
    :too_many_unlocked(count) =>
      "--solve can set {dials.count} lights at most, and {count} are unlocked, so lock some"
  }
}

// Returns the setup with the found powers written into it.
pub fn solved(setup: Setup, camera: Camera) -> Setup {
  claim if succeeds { dials.differ_only_in_unlocked_powers(setup, result) }

  check_wants(setup, camera)
  unlocked = dials.needed_by(setup.lights)
  if unlocked > dials.count { fail Unsolvable.too_many_unlocked(unlocked) }

  dials.turned_to(search.best_levels(gauges_for(setup, camera), dials.written(setup)), setup)
}

fn check_wants(setup: Setup, camera: Camera) {
  wanted = setup.points.filter(point => point.want is not none)
  if wanted.is_empty() { fail Unsolvable.no_want }

  // The faintest light can round to nothing at a low power, and yet reach a point at a higher one.
  brightest = setup.lights.map(light => {
    if light.locked { light } else { Light { ..light, power: power.full } }
  })

  sources = Setup { ..setup, lights: brightest }.sources(camera.shutter)
  for point in wanted {
    if illuminance.total(sources, point.meter()) == 0.0 { fail Unsolvable.no_light(point.name) }
  }
}

fn gauges_for(setup: Setup, camera: Camera) -> List<Gauge> {
  setup.points.filter_map(point => Gauge(point.meter(), (try point.want).thirds, setup, camera))
}

// Compares each wanted point's reading with its want.
pub fn misses_table(setup: Setup, camera: Camera, spelling: Spelling = :standard) -> Text {
  sources = setup.sources(camera.shutter)
  var rows: List<List<Text>> = [["point", "want", "gets", "miss"]]
  for point in setup.points {
    want = point.want else continue
    lux = illuminance.total(sources, point.meter())
    miss = camera.thirds(lux).map(thirds => miss_text(thirds - want.thirds)) else "-"
    rows.push([
      point.name,
      f_stop.label(want.thirds, spelling),
      camera.suggestion(lux, spelling),
      miss,
    ])
  }

  unicode.format_table(rows, [])
}

fn miss_text(excess: Int) -> Text {
  if excess == 0 { return "none" }
  "{f_stop.stops_text(excess.abs())} stops {if excess > 0 { "over" } else { "under" }}"
}
