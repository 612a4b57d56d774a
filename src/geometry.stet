// Places and directions, seen from above with north at the top.
import math { pi }

// A compass bearing in whole degrees: 0 is north, and 90 is east.
pub type Bearing = Int where 0 <= it < 360

// A square of ground, with room for one person. x grows to the east, and y to the south.
pub data Tile { x: Int, y: Int }

// Light is traced on a finer grid than the tiles.
pub data Dot { x: Int, y: Int }

pub const dots_per_tile = 4

// Turns clockwise, or the other way if `degrees` is negative.
pub fn turned(bearing: Bearing, degrees: Int) -> Bearing { (bearing + degrees).floor_mod(360) }

pub fn Tile.center(self) -> Dot {
  Dot { x: @x * dots_per_tile + dots_per_tile / 2, y: @y * dots_per_tile + dots_per_tile / 2 }
}

pub fn Dot.tile(self) -> Tile {
  Tile { x: @x.floor_div(dots_per_tile), y: @y.floor_div(dots_per_tile) }
}

// Returns the dot that's nearest to the point `distance` dots away on this bearing.
pub fn Dot.toward(self, bearing: Bearing, distance: Int) -> Dot {
  Dot {
    x: @x + scaled(distance, sines[bearing]),
    y: @y - scaled(distance, sines[turned(bearing, 90)]),
  }
}

// A line of dots begins at its start, has no gap for a beam to jump, and keeps moving away.
pub proof fn line_is_unbroken(start: Dot, bearing: Bearing, distance: Size) {
  claim start.toward(bearing, 0) == start
  claim dots_apart(start.toward(bearing, distance), start.toward(bearing, max(distance - 1, 0)))
    <= 1
  claim 2 * dots_apart(start, start.toward(bearing, distance)) >= distance - 1

  // Every bearing moves at least half a dot at each step, along one axis or the other.
  prove 2 * max(sines[bearing].abs(), sines[turned(bearing, 90)].abs()) >= sine_scale

  scaled_by_half(distance, sines[bearing])
  scaled_by_half(distance, sines[turned(bearing, 90)])
}

proof fn scaled_by_half(distance: Size, sine: Int) {
  claim if 2 * sine >= sine_scale { 2 * distance * sine >= distance * sine_scale }
  claim if 2 * sine <= -sine_scale { 2 * distance * sine <= -distance * sine_scale }
}

// A diagonal step counts as one.
pub spec fn dots_apart(a: Dot, b: Dot) -> Int { max((a.x - b.x).abs(), (a.y - b.y).abs()) }

// When a line of dots takes a diagonal step, the exact line cuts the corner of a third dot on the
// way. Returns that dot for the step that takes the line this far. There's none if the step is
// straight, or if the line goes through the very point where the four dots meet.
pub fn Dot.corner_cut(self, bearing: Bearing, distance: Size) -> Dot? {
  claim if result is some(cut) {
    (from, to) = (@toward(bearing, max(distance - 1, 0)), @toward(bearing, distance))
    cut == Dot { ..from, x: to.x } or cut == Dot { ..from, y: to.y }
  }

  (last, next) = (@toward(bearing, max(distance - 1, 0)), @toward(bearing, distance))
  if last.x == next.x or last.y == next.y { return none }

  // These are in proportion to how far the line runs before it leaves the last column, and row.
  to_column = (last.x + next.x - 2 * @x).abs() * sines[turned(bearing, 90)].abs()
  to_row = (last.y + next.y - 2 * @y).abs() * sines[bearing].abs()
  if to_column == to_row { return none }
  if to_column < to_row { Dot { ..last, x: next.x } } else { Dot { ..last, y: next.y } }
}

// The sine of each bearing, times `sine_scale`. Whole numbers keep a beam's path exact.
const sine_scale = 65_536

const sines: List<Int> = List.filled_by(360, degrees => {
  sine = (F64(degrees) * pi / 180.0).sin()
  (sine * F64(sine_scale)).round().to_int() else panic("a sine is finite")
})

fn scaled(distance: Int, sine: Int) -> Int {
  (distance * sine + sine_scale / 2).floor_div(sine_scale)
}

// The shorter turn from one bearing to another, which is positive if it's clockwise.
pub spec fn turn_between(from: Int, to: Int) -> Int {
  turn = to - from
  if turn > 180 { turn - 360 } else if turn <= -180 { turn + 360 } else { turn }
}

// Returns where a mirror throws the sunlight, or none if the sun is behind it or edge-on. `sun` is
// the bearing toward the sun, and `facing` points straight out of the mirror.
pub fn reflect(sun: Bearing, facing: Bearing) -> Bearing? {
  claim (result is not none) == (-90 < turn_between(sun, facing) < 90)

  // The light leaves at the angle at which it came in, on the other side.
  claim if result is some(beam) { turn_between(facing, beam) == turn_between(sun, facing) }

  // No light goes through the back of the mirror.
  claim if result is some(beam) { -90 < turn_between(facing, beam) < 90 }

  incidence = turned(facing, -sun)
  if 90 <= incidence <= 270 { return none }
  turned(facing, incidence)
}
