// Each light's part of what one meter gets, at every power that --solve may give it.
import ./dials { Dial }
import ./exposure { Shutter }
import ./geometry { Meter }
import ./illuminance { Lux }
import ./power { Level, Power }
import ./setup { Light, Setup }

// The parts keep the setup's order, since a sum in any other would round differently.
pub type Parts {
  pub readonly by_dial: [[Lux; power.level_count]; dials.count],  // From the lowest level up.
  pub readonly locked_before: List<List<Lux>>,  // For each dial, the locked lights just before it.
  pub readonly locked_last: List<Lux>,  // Those that no unlocked light follows.
}

pub fn Parts.new(meter: Meter, setup: Setup, shutter: Shutter) -> Parts {
  require dials.needed_by(setup.lights) <= dials.count

  var by_dial: [[Lux; power.level_count]; dials.count] = [[0.0; power.level_count]; dials.count]
  var locked_before = List.filled(dials.count, List<Lux>()), locked = List<Lux>(), dial = 0
  for light in setup.lights {
    if light.locked {
      locked.push(light.source(shutter).lux_at(meter))
    } else {
      for level in power.lowest..=power.highest {
        source = Light { ..light, power: Power { level } }.source(shutter)
        by_dial[dial][level - power.lowest] = source.lux_at(meter)
      }

      locked_before[dial] = replace(edit locked, [])
      dial += 1
    }
  }

  Parts { by_dial, locked_before, locked_last: locked }
}

pub fn Parts.lux_from(self, dial: Dial, level: Level) -> Lux {
  @by_dial[dial][level - power.lowest]
}

pub fn Parts.locked_lux(self) -> F64 {
  @locked_before.sum(group => group.sum(lux => F64(lux))) + @locked_last.sum(lux => F64(lux))
}

// Returns the total with every dial at one level.
pub fn Parts.total_at(self, level: Level) -> Lux {
  var total: Lux = 0.0
  for dial in 0..dials.count {
    for lux in @locked_before[dial] { total += lux }
    total += @lux_from(dial, level)
  }

  for lux in @locked_last { total += lux }
  total
}
