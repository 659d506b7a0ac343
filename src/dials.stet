// The power dials that --solve may turn: one for each unlocked light, in the setup's order.
import ./power { Level, Power }
import ./setup { Light, Setup }

pub const count = 6

pub type Dial = Int where 0 <= it < count

// Where each dial stands. With fewer unlocked lights, the spare dials do nothing.
pub type Levels = [Level; count]

pub const lowest: Levels = [power.lowest; count]
pub const highest: Levels = [power.highest; count]

pub spec fn are_in_order(low: Levels, high: Levels) -> Bool {
  every dial in 0..count { low[dial] <= high[dial] }
}

pub fn needed_by(lights: [Light]) -> Int { lights.count(light => not light.locked) }

// Returns the powers that the setup gives its unlocked lights.
pub fn written(setup: Setup) -> Levels {
  require needed_by(setup.lights) <= count

  var levels = highest
  for dial, light in setup.lights.filter(light => not light.locked) {
    levels[dial] = light.power.level
  }

  levels
}

// Whether a light is as it was, apart from its power if it's unlocked.
spec fn is_same_light(before: Light, after: Light) -> Bool {
  identical(after, if before.locked { before } else { Light { ..before, power: after.power } })
}

pub spec fn differ_only_in_unlocked_powers(before: Setup, after: Setup) -> Bool {
  identical(after.plane, before.plane)
    and identical(after.points, before.points)
    and after.lights.size == before.lights.size
    and every i, light in before.lights { is_same_light(light, after.lights[i]) }
}

// Returns the setup with other powers for its unlocked lights.
pub fn turned_to(levels: Levels, setup: Setup) -> Setup {
  require needed_by(setup.lights) <= count
  claim differ_only_in_unlocked_powers(setup, result)

  var lights = List<Light>(), dial = 0
  for light in setup.lights {
    if light.locked {
      lights.push(light)
    } else {
      lights.push(Light { ..light, power: Power { level: levels[dial] } })
      dial += 1
    }
  }

  Setup { ..setup, lights }
}
