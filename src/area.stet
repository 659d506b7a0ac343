// Places in a picture, in pixels from its top left.

pub data Pixel { x: Int, y: Int }

pub fn Pixel.distance_squared(self, other: Pixel) -> Int {
  (@x - other.x).pow(2) + (@y - other.y).pow(2)
}

// Returns the area that just this pixel covers.
pub fn Pixel.area(self) -> Area { Area { left: @x, top: @y, width: 1, height: 1 } }

pub data Area { left: Int, top: Int, width: Int, height: Int }

// These are just past the area.
pub fn Area.right(self) -> Int { @left + @width }
pub fn Area.bottom(self) -> Int { @top + @height }

pub fn Area.middle(self) -> Pixel { Pixel { x: @left + @width / 2, y: @top + @height / 2 } }

pub fn Area.grown(self, margin: Int) -> Area { @stretched(margin, margin) }

// Grows the area by `across` at its left and right, and by `down` at its top and bottom.
pub fn Area.stretched(self, across: Int, down: Int) -> Area {
  Area {
    left: @left - across,
    top: @top - down,
    width: @width + 2 * across,
    height: @height + 2 * down,
  }
}

pub fn Area.overlaps(self, other: Area) -> Bool {
  @left < other.right()
    and other.left < @right()
    and @top < other.bottom()
    and other.top < @bottom()
}

pub fn Area.holds(self, other: Area) -> Bool {
  @left <= other.left
    and other.right() <= @right()
    and @top <= other.top
    and other.bottom() <= @bottom()
}
