# Notes

## Open questions
- **Does shutter speed change what a flash gives?** The spec speaks only of illuminance, but a real
  flash is over before the shutter closes. So a light's output is either steady (candela) or a flash
  (a guide number). A flash counts as the steady light that would give the same exposure while the
  shutter is open, so its f-stop is the same at any shutter speed. Sync speed isn't checked.
- **How is "f/5.6 plus a third" written?** As `f/5.6+1/3`, and not as a camera's f/6.3. The standard
  series runs from f/0.5 to f/256, and a reading outside it is reported as too dark or too bright.
- **Is a light that pokes through the plane behind it?** It is if its center is on or behind the
  plane. Otherwise the part of its face that's in front shines.
- **Do the two sides of a face turn toward different lights?** No: every marked point lies flat on
  the plane, as the spec says. A real face will show a stronger ratio than its two points do.

## Rules that must always hold
1. A light behind the plane adds nothing.
2. A light that points away from a spot adds nothing to that spot.
3. Adding a light never lowers the illuminance anywhere.
4. Light falls off with the square of the distance, and with the cosine at the light and at the
   surface.
5. Twice the light is one stop more, in the exposure value, the f-stop and the ratio.
6. An f-stop has its standard label, and the label reads back as the same count of third stops.
7. The map's color at a spot stands for the f-stop that the report would give there.
