// Rectangles of pixels, and the grid of tiles in which a picture is stored.
import json { Json }

pub const max_side = 4096
pub const tile_side = 32
const tiles_across = max_side / tile_side

pub type Side = Int where 1 <= it <= max_side

// The origin is the picture's top left corner.
pub type Coordinate = Int where 0 <= it < max_side

pub data Rect is Json { x: Coordinate, y: Coordinate, width: Side, height: Side }

pub fn Rect.pixel_count(self) -> Int { @width * @height }

pub fn Rect.has(self, x: Int, y: Int) -> Bool { @x <= x < @x + @width and @y <= y < @y + @height }

pub fn Rect.overlaps(self, other: Rect) -> Bool {
  // They overlap just when they have a pixel in common.
  claim every x: Int, y: Int { result or not (@has(x, y) and other.has(x, y)) }
  claim if result {
    (x, y) = (max(@x, other.x), max(@y, other.y))
    @has(x, y) and other.has(x, y)
  }

  @x < other.x + other.width
    and other.x < @x + @width
    and @y < other.y + other.height
    and other.y < @y + @height
}

pub spec fn Rect.is_within(self, outer: Rect) -> Bool {
  outer.x <= @x
    and outer.y <= @y
    and @x + @width <= outer.x + outer.width
    and @y + @height <= outer.y + outer.height
}

// Anything smaller has too few pixels to judge its noise by, and isn't worth a request.
const smallest_side = 4

// Halves each side that's long enough. So a thin rectangle has two parts, and a small one has one.
pub fn Rect.quarters(self) -> List<Rect> {
  claim every x: Coordinate, y: Coordinate {
    @has(x, y) == any part in result { part.has(x, y) }
  }

  claim every part in result { part.is_within(self) }

  left = if @width >= 2 * smallest_side { @width / 2 } else { @width }
  top = if @height >= 2 * smallest_side { @height / 2 } else { @height }
  (right, bottom) = (@width - left, @height - top)
  var parts: List<Rect> = [Rect { x: @x, y: @y, width: left, height: top }]
  if right > 0 {
    parts.push(Rect { x: @x + left, y: @y, width: right, height: top })
  }

  if bottom > 0 {
    parts.push(Rect { x: @x, y: @y + top, width: left, height: bottom })
  }

  if right > 0 and bottom > 0 {
    parts.push(Rect { x: @x + left, y: @y + top, width: right, height: bottom })
  }

  parts
}

// Tiles are numbered by rows, as if every picture had the greatest width. So a tile's number
// depends only on where it is.
pub fn tile_at(x: Coordinate, y: Coordinate) -> Int { y / tile_side * tiles_across + x / tile_side }

// The tile that holds the rectangle's top left pixel.
pub fn Rect.tile(self) -> Int { tile_at(@x, @y) }

pub fn Rect.is_in_one_tile(self) -> Bool {
  @x % tile_side + @width <= tile_side and @y % tile_side + @height <= tile_side
}

pub proof fn tiles_are_apart(a: Rect, b: Rect) {
  claim if a.is_in_one_tile() and b.is_in_one_tile() and a.overlaps(b) { a.tile() == b.tile() }
}

// Where a pixel comes in a list of the rectangle's pixels by rows.
pub spec fn Rect.index_of(self, x: Int, y: Int) -> Int { (y - @y) * @width + x - @x }

// The rectangle has just those pixels of the picture that are in the tile.
pub spec fn Rect.is_tile_of(self, picture: Rect, tile: Int) -> Bool {
  @x % tile_side == 0
    and @y % tile_side == 0
    and @tile() == tile
    and @x + @width == min(@x + tile_side, picture.width)
    and @y + @height == min(@y + tile_side, picture.height)
}

pub proof fn tile_has_its_pixels(part: Rect, picture: Rect, tile: Int) {
  require part.is_tile_of(picture, tile)
  claim every x: Coordinate, y: Coordinate {
    part.has(x, y) == (x < picture.width and y < picture.height and tile_at(x, y) == tile)
  }
}

// The whole of the tile with this number, or as much of it as is in the picture.
pub fn tile_rect(tile: Int, picture: Rect) -> Rect {
  claim result.is_tile_of(picture, tile)

  (x, y) = (tile % tiles_across * tile_side, tile / tiles_across * tile_side)
  Rect {
    x,
    y,
    width: min(tile_side, picture.width - x),
    height: min(tile_side, picture.height - y),
  }
}

// The parts into which the grid of tiles cuts this rectangle, by rows.
pub fn Rect.cut_by_tiles(self) -> List<Rect> {
  claim if @x == 0 and @y == 0 {
    every part in result { part.is_tile_of(self, part.tile()) }
  }

  claim every x: Coordinate, y: Coordinate {
    if @has(x, y) {
      any part in result { part.tile() == tile_at(x, y) }
    }
  }

  var parts = List<Rect>()
  (columns, rows) = (cut_span(@x, @width), cut_span(@y, @height))
  for down, (y, height) in rows {
    invariant every j in 0..down {
      every column in columns { has_corner(parts, column.0, rows[j].0) }
    }

    for (x, width) in columns { parts.push(Rect { x, y, width, height }) }
  }

  parts
}

spec fn has_corner(parts: [Rect], x: Int, y: Int) -> Bool {
  any part in parts { part.x == x and part.y == y }
}

// Cuts a span at each tile's edge, and returns the start and the length of each part.
fn cut_span(start: Coordinate, length: Side) -> List<(Int, Int)> {
  claim every (from, size) in result {
    (from == start or from % tile_side == 0)
      and from + size == min((from / tile_side + 1) * tile_side, start + length)
  }

  claim every point: Coordinate {
    if start <= point < start + length {
      any (from, _) in result { from / tile_side == point / tile_side }
    }
  }

  var parts = List<(Int, Int)>(), at: Int = start
  while at < start + length {
    end = min((at / tile_side + 1) * tile_side, start + length)
    parts.push((at, end - at))
    at = end
  }

  parts
}

test "each pixel of a rectangle is in one part, and each part is in one tile" {
  whole = Rect { x: each(0, 31, 40), y: each(0, 63), width: each(1, 32, 70), height: each(1, 33) }
  parts = whole.cut_by_tiles()
  expect parts.sum(part => part.pixel_count()) == whole.pixel_count()
  for y in whole.y..whole.y + whole.height {
    for x in whole.x..whole.x + whole.width {
      expect parts.filter(part => part.has(x, y)).map(part => part.tile()) == [tile_at(x, y)]
    }
  }
}

expect tile_at(4095, 0) == 127 and tile_at(0, 32) == 128

test "a tile's number leads back to its rectangle" {
  picture = Rect { x: 0, y: 0, width: each(1, 70, 4096), height: each(32, 33, 4096) }
  for tile in picture.cut_by_tiles() { expect tile_rect(tile.tile(), picture) == tile }
}
