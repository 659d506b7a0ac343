// A light's power setting, as a flash shows it: a fraction of full power, plus thirds of a stop.
import ./f_stop

pub const lowest = -27  // 1/512
pub const highest = 0   // 1/1

pub const level_count = highest - lowest + 1

// In third stops from full power.
pub type Level = Int where lowest <= it <= highest

pub data Power { level: Level }

pub const full = Power { level: highest }

// The prover can't follow `exp2`, but it can read a table.
const fractions = List.filled_by(level_count, i => (F64(lowest + i) / 3.0).exp2())

pub fn Power.fraction(self) -> F64 {
  claim 0.0 < result <= 1.0

  fractions[@level - lowest]
}

pub Power is Shown {
  fn text(self) -> Text {
    "1/{1 << -@level.floor_div(3)}{f_stop.thirds_suffix(@level)}"
  }
}

pub Power is FromText {
  misfit = "must be a setting from 1/512 to 1/1, such as 1/4 or 1/8+2/3"

  fn read(text: Str) -> Power? {
    for level in lowest..=highest {
      power = Power { level }
      if "{power}" == text { return power }
    }

    none
  }
}
