// The marked points on the map. Each is a cross, with its number in the report beside it.
import shading { Rgb }
import ./area { Area, Pixel }
import ./font { Font }
import ./picture { Picture }

// In the font's dots.
const cross_reach = 4  // From a cross's middle to the end of its outline.
const clearance = 2    // Between a number's plate and anything else.

// A number stays inside `room`, and clear of the crosses, the other numbers and all that's `taken`.
// In a crowd where it can't, it's left out.
pub fn draw(
  edit picture: Picture,
  crosses: [Pixel],
  room: Area,
  take taken: List<Area>,
  font: Font,
  paper: Rgb,
) {
  // White on black shows up on any band. The black goes first, so that it cuts into no cross.
  for (color, half) in [(shading.black, font.dot), (shading.white, font.dot / 2)] {
    reach = (cross_reach - 1) * font.dot + half
    for cross in crosses {
      picture.fill(cross.x - reach, cross.y - half, 2 * reach + 1, 2 * half + 1, color)
      picture.fill(cross.x - half, cross.y - reach, 2 * half + 1, 2 * reach + 1, color)
    }
  }

  for cross in crosses {
    taken.push(
      Area { left: cross.x, top: cross.y, width: 1, height: 1 }.grown(cross_reach * font.dot)
    )
  }

  for i, cross in crosses {
    number = "{i + 1}"
    plates = plates_around(cross, number, font)
    plate = plates.first_where(place => {
      is_clear(place.grown(clearance * font.dot), room, taken)
        and is_nearest(cross, crosses, place.middle())
    }) else continue

    picture.fill(plate.left, plate.top, plate.width, plate.height, paper)
    font.write(edit picture, plate.left + font.dot, plate.top + font.dot, number, shading.white)
    taken.push(plate)
  }
}

// Returns the places for the plate that a number is written on, with the best first: over its
// cross, to each side, under it, and then at the corners.
fn plates_around(cross: Pixel, number: Str, font: Font) -> List<Area> {
  width = font.width(number) + 2 * font.dot
  height = font.height() + 2 * font.dot
  away = (cross_reach + clearance) * font.dot
  aside = clearance * font.dot
  (over, level, under) = (cross.y - away - height, cross.y - height / 2, cross.y + away + 1)
  corners = [
    (cross.x - width / 2, over),
    (cross.x + away + 1, level),
    (cross.x - away - width, level),
    (cross.x - width / 2, under),
    (cross.x + aside, over),
    (cross.x - aside - width, over),
    (cross.x + aside, under),
    (cross.x - aside - width, under),
  ]

  corners.map(((left, top)) => Area { left, top, width, height })
}

fn is_clear(place: Area, room: Area, taken: [Area]) -> Bool {
  room.holds(place) and not taken.any(other => other.overlaps(place))
}

// A reader takes a number to belong to the cross that's nearest to it.
fn is_nearest(own: Pixel, crosses: [Pixel], place: Pixel) -> Bool {
  crosses.all(cross => cross.distance_squared(place) >= own.distance_squared(place))
}
