// The false-color scale: a hue for each whole stop, in a shade for each of its thirds.
import shading { Rgb, srgb }
import ./f_stop

// Whole stops from f/1 that have a label.
pub type Stop = Int where f_stop.widest / 3 <= it <= f_stop.narrowest / 3

// The stops that get a hue.
pub data Scale { dimmest: Stop, brightest: Stop } where dimmest <= brightest

// Whether a reading gets a hue, if it has an f-stop at all.
pub spec fn Scale.shows(self, thirds: Int) -> Bool {
  if f_stop.widest <= thirds <= f_stop.narrowest { 3 * @dimmest <= thirds < 3 * @brightest + 3 }
}

// Light that grazes the plane fades through any number of stops, so the scale has to end somewhere.
const usual_stops = 8

// Runs down from the brightest reading, and further than usual if a marked point needs that.
// Readings are in third stops.
pub fn Scale.covering(dimmest: Int, brightest: Int, marked: [Int]) -> Scale {
  claim result.shows(brightest)
  claim every thirds in marked { result.shows(thirds) }

  var high = nearest_stop(brightest)
  var low = max(nearest_stop(min(dimmest, brightest)), high - (usual_stops - 1))
  for thirds in marked {
    low = min(low, nearest_stop(thirds))
    high = max(high, nearest_stop(thirds))
  }

  Scale { dimmest: low, brightest: high }
}

fn nearest_stop(thirds: Int) -> Int { thirds.clamp(f_stop.widest, f_stop.narrowest).floor_div(3) }

// A contour line runs wherever two bands meet.
pub type Band = unlit | under | stop(Stop) | over

pub fn Scale.band(self, reading: Int?) -> Band {
  claim (result is :unlit) == (reading is none)
  claim if reading is some(thirds) {
    match result {
      :unlit => false
      :under => thirds < 3 * @dimmest
      :stop(stop) => @dimmest <= stop <= @brightest and 3 * stop <= thirds < 3 * stop + 3
      :over => thirds >= 3 * @brightest + 3
    }
  }

  thirds = reading else return :unlit
  stop = thirds.floor_div(3)
  if stop < @dimmest { :under } else if stop > @brightest { :over } else { :stop(stop) }
}

const hues = [
  srgb(0x6a3fb5),
  srgb(0x3b6fe0),
  srgb(0x22b0d8),
  srgb(0x2fc48a),
  srgb(0x9fdc3c),
  srgb(0xffe03d),
  srgb(0xff9a2e),
  srgb(0xff5148),
]

const shades: [F32; 3] = [0.62, 0.8, 1.0]

pub fn Scale.color(self, reading: Int?) -> Rgb {
  match @band(reading) {
    :unlit => shading.black
    :under => srgb(0x2c2740)
    :stop(stop) => @hue(stop) * shades[(reading else panic("a stop has light")).floor_mod(3)]
    :over => shading.white
  }
}

// The brightest stop is always red. A long scale shares the hues out more finely.
fn Scale.hue(self, stop: Stop) -> Rgb {
  last = hues.size - 1
  steps = max(@brightest - @dimmest, last)
  position = (steps - (@brightest - stop)) * last
  below = position / steps
  hues[below].mix(hues[position.ceil_div(steps)], F32(position % steps) / F32(steps))
}
