import ./samples { face }

test "the dials belong to the unlocked lights, in order" {
  var studio = face()
  studio.lights[1].locked = true
  expect needed_by(studio.lights) == 3

  turned = turned_to([-1, -2, -3, -4, -5, -6], studio)
  expect turned.lights.map(light => light.power.level) == [-1, -9, -2, -3]
  expect written(turned) == [-1, -2, -3, 0, 0, 0]
  expect turned_to(written(studio), turned) == studio
}
