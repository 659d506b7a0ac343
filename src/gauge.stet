// What a wanted point reads at any setting of the dials. That's the report's f-stop exactly, but
// it's quick enough to ask for tens of millions of times, however many lights are locked. An
// estimate mostly serves, and a lookup answers where that can't be sure.
import ./dials { Dial, Levels }
import ./estimate { Estimate }
import ./exposure { Camera }
import ./f_stop { Thirds }
import ./geometry { Meter }
import ./illuminance { Lux }
import ./lookup { Lookup }
import ./parts { Parts }
import ./power { Level }
import ./setup { Setup }

pub type Gauge { want: Thirds, parts: Parts, estimate: Estimate, lookup: Lookup }

pub fn Gauge.new(meter: Meter, want: Thirds, setup: Setup, camera: Camera) -> Gauge {
  require dials.needed_by(setup.lights) <= dials.count

  parts = Parts(meter, setup, camera.shutter)
  Gauge { want, estimate: Estimate(parts, camera), lookup: Lookup(parts, camera), parts }
}

pub fn Gauge.lux_from(self, dial: Dial, level: Level) -> Lux { @parts.lux_from(dial, level) }

// Returns by how many thirds the point reads over its want, which is negative if it's under.
pub fn Gauge.excess(self, levels: Levels) -> Int {
  // The search asks so often that neither of these may go through the locked lights.
  (@estimate.reading(@parts, levels) else @lookup.reading(@parts, levels)) - @want
}

pub spec fn Gauge.excess_at(self, levels: Levels) -> Int {
  opaque
  @known_excess(levels) else 0
}

// To a proof, this is none where `excess` would panic.
fn Gauge.known_excess(self, levels: Levels) -> Int? { @excess(levels) }

// Whether turning dials up never lowers the reading. The prover can't follow `log2`.
pub spec fn Gauge.keeps_order(self) -> Bool {
  every low: Levels {
    every high: Levels {
      if dials.are_in_order(low, high) { @excess_at(low) <= @excess_at(high) }
    }
  }
}
