import ./exposure { Camera }
import ./geometry { Aim }
import ./samples { strobe }
import ./setup { Light, Plane, Point, Setup }

// There are few places and strengths, so that lights often tie and wants often clash.
type Place = Int where -1 <= it <= 1
type Strength = Int where 0 <= it <= 3
type Want = Int where -6 <= it <= 27

data Lamp { x: Place, strength: Strength, level: Level }
data Wish { x: Place, turn: Place, want: Want }

fn Lamp.light(self, locked: Bool) -> Light {
  Light {
    ..strobe([F64(@x), 0.0, 1.5], :guide_number(8.0 * F64(@strength)), diameter: 0.1),
    power: power.Power { level: @level },
    locked,
  }
}

fn Wish.meter(self) -> geometry.Meter {
  Point { name: "a", position: [F64(@x), 0.0, 0.5], facing: Aim { pan: 60.0 * F64(@turn) } }.meter()
}

fn found(lights: [Light], wishes: [Wish]) -> Levels {
  setup = Setup { plane: Plane { left: -1.0, right: 1.0, bottom: -1.0, top: 1.0 }, lights }
  gauges = wishes.map(wish => Gauge(wish.meter(), wish.want, setup, Camera {}))
  best_levels(gauges, dials.written(setup))
}

// A slow model of the search, which uses no gauge. It scores every setting by each miss in turn and
// then by the thirds of change. It tries the lowest first, so a tie goes to the lower power.
fn by_trying_all(lights: [Light], wishes: [Wish]) -> List<Int> {
  luxes = wishes.map(wish => lights.map(light => List.filled_by(28, i => {
    Light { ..light, power: power.Power { level: i - 27 } }.source(exposure.usual_shutter)
      .lux_at(wish.meter())
  })))

  var settings: List<List<Int>> = [[]]
  for light in lights {
    choices = if light.locked {
      List.filled(1, Int(light.power.level))
    } else {
      List.filled_by(28, i => i - 27)
    }

    settings = settings.flat_map(start => choices.map(level => start + [level]))
  }

  settings.min_by(setting => {
    var score = List<Int>(), change = 0
    for w, wish in wishes {
      var lux = 0.0
      for i, level in setting { lux += luxes[w][i][level + 27] }
      score.push(((Camera {}.thirds(lux) else -1_000_000) - wish.want).abs())
    }

    for i, level in setting { change += (level - lights[i].power.level).abs() }
    score + [change]
  }) else panic("there's a setting")
}

type Wishes = List<Wish> where it.size <= 4

test "two dials and a locked light end up as if every setting were tried" (
  lamps: [Lamp; 3],
  wishes: Wishes,
) {
  lights = [lamps[0].light(false), lamps[1].light(true), lamps[2].light(false)]
  expected = by_trying_all(lights, wishes)
  expect found(lights, wishes).map(level => Int(level)) == [expected[0], expected[2], 0, 0, 0, 0]
}

test "three dials end up as if every setting were tried" (lamps: [Lamp; 3], wishes: [Wish; 3]) {
  set_time_limit(120s)
  lights = lamps.map(lamp => lamp.light(false))
  expect found(lights, wishes).map(level => Int(level)) == by_trying_all(lights, wishes) + [0, 0, 0]
}

// At full power, this lamp gives f/8, which is 18 thirds.
fn plain_lamp(level: Level) -> Light { Lamp { x: 0, strength: 1, level }.light(false) }

fn wanting(wants: [Want]) -> List<Wish> { wants.map(want => Wish { x: 0, turn: 0, want }) }

test "the first want is met, however much the later ones lose" {
  expect found([plain_lamp(-9)], wanting([3, 15, 15, 15]))[0] == -15
  expect found([plain_lamp(-9)], wanting([15, 3, 3, 3]))[0] == -3
}

test "a want that's out of reach leaves the dial at its end" {
  expect found([plain_lamp(-9)], wanting([27]))[0] == 0
  expect found([Lamp { x: 0, strength: 3, level: -9 }.light(false)], wanting([-6]))[0] == -27
}

test "of two equal lights, the first ends up the lower" {
  expect found([plain_lamp(-9), plain_lamp(-9)], wanting([13]))[..2] == [-9, -8]
  expect found([plain_lamp(-9), plain_lamp(-9)], wanting([11]))[..2] == [-11, -9]
}

test "the last of the six dials is turned" {
  dark = Lamp { x: 0, strength: 0, level: -5 }.light(false)
  expect found(List.filled(5, dark) + [plain_lamp(-9)], wanting([15])) == [-5, -5, -5, -5, -5, -3]
}
