# Notes

## Open questions
- **Does shutter speed change what a flash gives?** The spec speaks only of illuminance, but a real
  flash is over before the shutter closes. So a light's output is either steady (candela) or a flash
  (a guide number). A flash counts as the steady light that would give the same exposure while the
  shutter is open, so its f-stop is the same at any shutter speed, while its lux and exposure value
  change. Sync speed isn't checked, so 1/8000 gets no warning.
- **How is "f/5.6 plus a third" written?** As `f/5.6+1/3`, and not as a camera's f/6.3. The standard
  series runs from f/0.5 to f/256, and a reading outside it is reported as too dark or too bright.
- **Is a light that pokes through the plane behind it?** It is if its center is on or behind the
  plane. Otherwise the part of its face that's in front shines. So a rim light at z = 0 gives
  nothing, though a millimeter further forward, half of its face counts.
- **Do the two sides of a face turn toward different lights?** No: every marked point lies flat on
  the plane, as the spec says. A real face will show a stronger ratio than its two points do.
- **May two points, or two lights, have the same name?** They may, though a row of the ratios then
  doesn't say which point it means. The alternative is to refuse the setup.
- **Should a number that's left off a crowded map get a warning?** It gets none. The point keeps its
  cross, and its row in the report.

## Rules that must always hold
1. A light behind the plane adds nothing.
2. A light that points away from a spot adds nothing to that spot.
3. Adding a light never lowers the illuminance anywhere.
4. Light falls off with the square of the distance, and with the cosine at the light and at the
   surface.
5. Twice the light is one stop more, in the exposure value, the f-stop and the ratio.
6. An f-stop has its standard label, and the label reads back as the same count of third stops.
7. The map's color at a spot stands for the f-stop that the report would give there.

## Other rules
- A light's face glows evenly, with cosine falloff. There are no beam angles, grids, shadows, bounce
  or ambient light. A strobe's disc is taken as a 12-sided shape of the same area.
- Where a spot is exactly edge-on to a slanted light, rounding decides which side of it the spot is
  on. So it may read "too dark" in place of "no light", or be fully lit if the face touches it.
- The exposure value is at the chosen ISO: log2(lux × ISO / 250), as on a flat incident meter.
- The suggested f-stop is the nearest third, and a tie goes to the smaller aperture.
- A point with no light has no exposure value, f-stop or ratio. Equally lit points keep their order
  in the ratios. A ratio of more than 1,024 stops is given in stops alone.
- `--target` says when a light would have to leave its power range, and by how much. It's an error
  if there's no first point, or no light reaches it.
- The map's colors run down from its brightest stop, for at most 8 stops, or as far as the marked
  points need. So the same color can mean another f-stop on another map. Light that's off the scale
  is "less" or "more" in the legend, and no light is "none".
- Each marked point is a cross on the map, and its number goes over, beside or under it, wherever it
  hides nothing and is no nearer to another cross. In a crowd with no such place, it's left out.
- `--map` replaces an existing file, but never the setup file.
- An unknown field in the setup is refused. So is a number outside these ranges, which keep the
  arithmetic finite: coordinates within 1,000 m, light sizes from 1 mm to 100 m, a plane of at least
  1 mm each way, angles within 360 degrees, guide numbers to 10,000, and candela to a billion.
