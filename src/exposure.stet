// What an incident-light meter would make of an illuminance.
import ./checked_math { log2 }
import ./f_stop { Spelling }
import ./illuminance { Lux }

// The constant C of a meter with no dome, in N^2 / t = lux * ISO / C (ISO 2720).
const calibration = 250.0

pub type Iso = Int where 1 <= it <= 10_000_000
pub type Seconds = F64 where 1e-6 <= it <= 1e6

// A shutter speed keeps its spelling, so that 1/125 isn't shown as 0.008.
pub type Shutter { pub readonly seconds: Seconds, spelling: Text }

pub Shutter is Shown {
  fn text(self) -> Text { @spelling }
}

pub Shutter is FromText {
  misfit = "must be a time in seconds from 1/1000000 to 1000000, such as 1/125 or 2"

  fn read(text: Str) -> Shutter? {
    (numerator, denominator) = text.cut('/')
    top = try numerator.to_float()
    bottom = try (denominator else "1").to_float()
    if bottom <= 0.0 { return none }
    Shutter { seconds: try Seconds.of(top / bottom), spelling: text }
  }
}

pub const usual_shutter = Shutter { seconds: 1.0 / 125.0, spelling: "1/125" }

pub data Camera { iso: Iso = 100, shutter: Shutter = usual_shutter }

pub Camera is Shown {
  fn text(self) -> Text { "ISO {@iso}, {@shutter} s" }
}

// Returns the exposure value at the camera's ISO, or none where there's no light.
pub fn Camera.exposure_value(self, lux: Lux) -> F64? {
  claim (result is none) == (lux == 0.0)

  if lux == 0.0 { return none }
  prove lux > 0.0
  prove 0.001 <= F64(@iso) / calibration <= 1e6
  log2(lux) + log2(F64(@iso) / calibration)
}

// Returns the nearest f-stop in third stops from f/1, whether or not it has a label, or none where
// there's no light.
pub fn Camera.thirds(self, lux: Lux) -> Int? {
  claim (result is none) == (lux == 0.0)
  claim if result is some(thirds) { thirds.abs() <= 10_000 }

  nearest_third((try @exposure_value(lux)) + log2(@shutter.seconds))
}

// Returns where the third that reads f/1 begins, which is half a third under f/1 itself.
pub fn Camera.least_lux_for_f1(self) -> F64 {
  calibration / F64(@iso) / @shutter.seconds * (-1.0 / 6.0).exp2()
}

fn nearest_third(stops: F64) -> Int {
  (3.0 * stops).round_half_ceiling().to_int() else panic("an illuminance is finite")
}

// Whether the reading `a` is no brighter than `b`.
pub spec fn is_in_order(a: Int?, b: Int?) -> Bool {
  dimmer = a else return true
  b is some(brighter) and dimmer <= brighter
}

// Whether `log2` keeps two amounts of light in their order. The prover can't follow `log2`.
pub spec fn log2_keeps_order(less: Lux, more: Lux) -> Bool {
  less == 0.0 or less.log2() <= more.log2()
}

pub proof fn more_light_never_reads_lower(camera: Camera, less: Lux, more: Lux) {
  require less <= more

  claim if camera.thirds(less) returns a and camera.thirds(more) returns b {
    if log2_keeps_order(less, more) { is_in_order(a, b) }
  }

  rounding_keeps_order(
    less.log2(),
    more.log2(),
    (F64(camera.iso) / calibration).log2(),
    camera.shutter.seconds.log2(),
  )
}

proof fn rounding_keeps_order(less: F64, more: F64, iso: F64, seconds: F64) {
  claim if -1100.0 <= less <= more <= 1100.0 and iso.abs() <= 1100.0 and seconds.abs() <= 1100.0 {
    nearest_third(less + iso + seconds) <= nearest_third(more + iso + seconds)
  }

  if -1100.0 <= less <= more <= 1100.0 and iso.abs() <= 1100.0 and seconds.abs() <= 1100.0 {
    nearest_third_keeps_order(less + iso + seconds, more + iso + seconds)
  }
}

proof fn nearest_third_keeps_order(less: F64, more: F64) {
  require -4000.0 <= less <= more <= 4000.0

  claim nearest_third(less) <= nearest_third(more)

  prove (3.0 * less).round_half_ceiling() <= (3.0 * more).round_half_ceiling()
}

// Returns the f-stop's label, or says why there isn't one.
pub fn Camera.suggestion(self, lux: Lux, spelling: Spelling = :standard) -> Text {
  // The spelling never changes the reading.
  claim match @thirds(lux) {
    none => result == "no light"
    some(read) if read < f_stop.widest => result == "too dark"
    some(read) if read > f_stop.narrowest => result == "too bright"
    some(read) => f_stop.parse(result) == read
  }

  thirds = @thirds(lux) else return "no light"
  if thirds < f_stop.widest { return "too dark" }
  if thirds > f_stop.narrowest { return "too bright" }
  proof f_stop.label_reads_back(thirds, spelling)
  f_stop.label(thirds, spelling)
}

// Returns how many stops brighter `a` is than `b`, or none if either has no light.
pub fn stops_between(a: Lux, b: Lux) -> F64? {
  if a == 0.0 or b == 0.0 { return none }
  log2(a) - log2(b)
}

// Returns the steady intensity that exposes a picture as a flash does while the shutter is open.
// A guide number is the f-number that the flash calls for at one meter and ISO 100.
pub fn Shutter.flash_candela(self, guide_number: F64) -> F64 {
  guide_number * guide_number * calibration / 100.0 / @seconds
}
