import ./samples { face }
import ./setup { Light, Setup }

test "locked lights need no tables if they come before or after all of the unlocked ones" {
  base = face()
  key = Light { ..base.lights[0], locked: true }
  setup = Setup { ..base, lights: [key] + base.lights + [key] }
  Lookup { head, tail } =
    Lookup(Parts(base.points[0].meter(), setup, exposure.usual_shutter), Camera {})
  expect head.sums.size == 1 and tail.thresholds.size == tail.readings.size - 1
}
