# Notes

## Rules that must always hold
Rules 1 to 4 hold at every point, wherever it stands and faces.
1. Only the part of a light that's in front of both the meter and the plane counts. A light adds
   nothing at all if its center is on or behind the plane, if it points away from the point or is
   edge-on to it, or if it only touches the point's horizon. Within a billionth of a meter counts as
   edge-on, or as touching, wherever in the studio they stand.
2. Adding a light never lowers the illuminance anywhere.
3. Light falls off with the square of the distance, and with the cosine at the light and at the
   surface.
4. Twice the light is one stop more, in the exposure value, the f-stop and the ratio.
5. An f-stop has its standard label and a camera's. Each reads back as the same count of third
   stops, so `--target` and a want take either. `--camera-labels` alone decides which the report
   writes, and never changes a reading, a power, a miss or the map.
6. The map's color at a spot stands for the f-stop that the report would give for a point that lies
   flat there.
7. `--solve` never changes a locked light, and no allowed setting of the other powers beats the one
   that it gives: by each wanted point's miss in turn, then by the thirds of change, and then by the
   lower power for the first light that differs.
8. With the found powers written into the setup, the readings and the map are the same, and solving
   again changes nothing.
9. Six unlocked lights and eight wants are solved within five seconds, with up to 1,000 locked
   lights. Drawing a map is extra.
10. Saving a map never destroys a file that holds anything but a PPM.

## Other rules
- A light's face glows evenly. There are no beam angles, grids, bounce or ambient light. A strobe's
  disc is taken as a 12-sided shape of the same area.
- A flash counts as the steady light that would give the same exposure while the shutter is open. So
  its f-stop is the same at any shutter speed, while its lux and exposure value change.
- The exposure value is at the chosen ISO: log2(lux × ISO / 250).
- The suggested f-stop is the nearest third, and a tie goes to the smaller aperture. The series runs
  from f/0.5 to f/256+2/3, and past that it's too dark or too bright.
- Two points, or two lights, may have the same name.
- A point with no light has no exposure value, f-stop or ratio. A ratio of more than 1,024 stops is
  given in stops alone.
- `--target` says when a light would have to leave its power range, and by how much. It's an error
  if there's no first point, or no light reaches it.
- If `--solve` has several reasons to fail, it gives the first of these: no want, a wanted point
  that no light reaches even with the unlocked ones at full power, and too many unlocked lights.
- Every unlocked light counts toward the six that `--solve` allows, even one that reaches no wanted
  point. That one keeps its written power.
- A wanted point that's past the series gets "too dark" or "too bright", with its miss in stops. If
  its light is so faint that it rounds to nothing at the found powers, it gets "no light" and a miss
  of "-", which counts as worse than any other.
- A marked point's number goes over, beside or under it on the map.
- The white space after a PPM's `P3` or `P6` is a space, a tab, a line feed, a vertical tab, a form
  feed or a carriage return.
- A misspelled `want` or `locked` is refused even without `--solve`.
- An unknown field in the setup is refused. So is a number outside these ranges, which keep the
  arithmetic finite: coordinates within 1,000 m, light sizes from 1 mm to 100 m, a plane of at least
  1 mm each way, angles within 360 degrees, guide numbers to 10,000, and candela to a billion.
