import ./samples { face }

test "the dials belong to the unlocked lights, in order" {
  var setup = face()
  setup.lights[1].locked = true
  expect needed_by(setup.lights) == 3

  turned = turned_to([-1, -2, -3, -4, -5, -6], setup)
  expect turned.lights.map(light => light.power.level) == [-1, -9, -2, -3]
  expect written(turned) == [-1, -2, -3, 0, 0, 0]
  expect turned_to(written(setup), turned) == setup
}
