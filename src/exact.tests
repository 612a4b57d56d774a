// Straight lines in floating point, which know nothing of the game's lines of dots.
import ./geometry { Dot, Tile }

// It starts in the middle of a dot, and `east` and `south` are how far it goes in one dot's length.
pub data Ray { x: F64, y: F64, east: F64, south: F64 }

pub fn Ray.new(start: Dot, bearing: Int) -> Ray {
  angle = F64(bearing).to_radians()
  Ray { x: F64(start.x) + 0.5, y: F64(start.y) + 0.5, east: angle.sin(), south: -angle.cos() }
}

// How many dots it travels before it's inside the tile, if it ever is. The tile is first grown by
// `margin` dots on each side.
pub fn Ray.entry(self, tile: Tile, margin: F64 = 0.0) -> F64? {
  (across, down) = (span(@x, @east, tile.x, margin), span(@y, @south, tile.y, margin))
  enters = max(max(across.0, down.0), 0.0)
  if enters < min(across.1, down.1) { enters } else { none }
}

// The distances between which a ray is in one column or row of tiles.
fn span(start: F64, speed: F64, index: Int, margin: F64) -> (F64, F64) {
  (low, high) = (F64(4 * index) - margin - start, F64(4 * index + 4) + margin - start)
  (min(low / speed, high / speed), max(low / speed, high / speed))
}
