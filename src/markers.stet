// The marked points on the map. Each is a cross or a ring, with its number in the report beside it.
import shading { Rgb }
import ./area { Area, Pixel }
import ./font { Font }
import ./picture { Picture }

// In the font's dots.
const marker_reach = 4  // From a marker's middle to the end of its outline.
const clearance = 2     // Between a number's plate and anything else.

// A ring says that the color around it isn't the point's reading.
pub type Symbol = cross | ring

pub data Marker { middle: Pixel, symbol: Symbol }

// A number stays inside `room`, and clear of the markers, the other numbers and all that's `taken`.
// In a crowd where it can't, it's left out.
pub fn draw(
  edit picture: Picture,
  markers: [Marker],
  room: Area,
  take taken: List<Area>,
  font: Font,
  paper: Rgb,
) {
  // White on black shows up on any band. The black goes first, so that it cuts into no marker.
  for (color, half) in [(shading.black, font.dot), (shading.white, font.dot / 2)] {
    for marker in markers {
      marker.stroke(edit picture, (marker_reach - 1) * font.dot, half, color)
    }
  }

  middles = markers.map(marker => marker.middle)
  for middle in middles { taken.push(middle.area().grown(marker_reach * font.dot)) }

  for i, middle in middles {
    number = "{i + 1}"
    plates = plates_around(middle, number, font)
    plate = plates.first_where(place => {
      is_clear(place.grown(clearance * font.dot), room, taken)
        and is_nearest(middle, middles, place.middle())
    }) else continue

    picture.fill(plate, paper)
    font.write(edit picture, plate.left + font.dot, plate.top + font.dot, number, shading.white)
    taken.push(plate)
  }
}

// Draws the symbol with a line that spreads `half` pixels to each side.
fn Marker.stroke(self, edit picture: Picture, radius: Int, half: Int, color: Rgb) {
  reach = radius + half
  match @symbol {
    :cross => {
      picture.fill(@middle.area().stretched(reach, half), color)
      picture.fill(@middle.area().stretched(half, reach), color)
    }
    :ring => for down in -reach..=reach {
      for across in -reach..=reach {
        distance = F64(across * across + down * down).sqrt().round()
        if (distance - F64(radius)).abs() <= F64(half) {
          picture.fill(Pixel { x: @middle.x + across, y: @middle.y + down }.area(), color)
        }
      }
    }
  }
}

// Returns the places for the plate that a number is written on, with the best first: over its
// marker, to each side, under it, and then at the corners.
fn plates_around(middle: Pixel, number: Str, font: Font) -> List<Area> {
  width = font.width(number) + 2 * font.dot
  height = font.height() + 2 * font.dot
  away = (marker_reach + clearance) * font.dot
  aside = clearance * font.dot
  (over, level, under) = (middle.y - away - height, middle.y - height / 2, middle.y + away + 1)
  corners = [
    (middle.x - width / 2, over),
    (middle.x + away + 1, level),
    (middle.x - away - width, level),
    (middle.x - width / 2, under),
    (middle.x + aside, over),
    (middle.x - aside - width, over),
    (middle.x + aside, under),
    (middle.x - aside - width, under),
  ]

  corners.map(((left, top)) => Area { left, top, width, height })
}

fn is_clear(place: Area, room: Area, taken: [Area]) -> Bool {
  room.holds(place) and not taken.any(other => other.overlaps(place))
}

// A reader takes a number to belong to the marker that's nearest to it.
fn is_nearest(own: Pixel, middles: [Pixel], place: Pixel) -> Bool {
  middles.all(middle => middle.distance_squared(place) >= own.distance_squared(place))
}
