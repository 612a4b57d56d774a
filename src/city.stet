// The city's grid of streets, its buildings, and the shadows that they cast.
import ./geometry { Bearing, Dot, Tile }

// Streets cross wherever x and y are both multiples of this.
pub const block_length = 32

// How many tiles the road, and then the sidewalk, reach from a street's center line.
pub const road_reach = 4
pub const sidewalk_reach = 7

const lot_width = 6
const max_floors = 9

pub type Floors = Int where 1 <= it <= max_floors
pub type Ground = road | sidewalk | lawn | building(Floors)

// The sun stays where it is for the length of a parade. `bearing` points toward it, and
// `shadow_per_floor` is in dots.
pub table Sun | bearing: Bearing | shadow_per_floor: Int {
  morning     | 115              | 6
  midday      | 195              | 5
  evening     | 245              | 7
}

// The floors on one lot after another. 0 is a lawn.
const skyline = [3, 9, 2, 6, 0, 4, 8, 1, 5, 9, 2, 0, 7, 3, 8, 4, 1]

// How far a tile's x or y is from the center line of the nearest street that crosses that axis.
pub fn from_street(coordinate: Int) -> Int {
  past = coordinate.floor_mod(block_length)
  min(past, block_length - past)
}

// Beyond these limits it's all buildings, so a beam down an empty street still hits something.
fn is_in_town(tile: Tile) -> Bool { -24 <= tile.x <= 120 and -24 <= tile.y <= 88 }

pub fn ground(tile: Tile) -> Ground {
  if not is_in_town(tile) { return :building(2) }

  distance = min(from_street(tile.x), from_street(tile.y))
  if distance <= road_reach { return :road }
  if distance <= sidewalk_reach { return :sidewalk }

  floors = skyline[(lot_number(tile.x) + 5 * lot_number(tile.y)).floor_mod(skyline.size)]
  :building(Floors.of(floors) else return :lawn)
}

// Numbers the lots along one axis. Three fit between one street and the next.
fn lot_number(coordinate: Int) -> Int {
  from_sidewalk = coordinate.floor_mod(block_length) - sidewalk_reach - 1
  3 * coordinate.floor_div(block_length) + from_sidewalk / lot_width
}

// Whether there's a building on this dot whose shadow is at least this long.
fn shades(sun: Sun, dot: Dot, distance: Size) -> Bool {
  ground(dot.tile()) is :building(floors) and distance <= floors * sun.shadow_per_floor
}

// Whether a line toward the sun meets a building that's tall enough to hide it, in the step that
// takes the line this far.
fn hides_sun(sun: Sun, tile: Tile, distance: Size) -> Bool {
  start = tile.center()
  shades(sun, start.toward(sun.bearing, distance), distance)
    or (start.corner_cut(sun.bearing, distance) is some(cut) and shades(sun, cut, distance))
}

// Only buildings cast shadows.
pub fn is_in_shadow(sun: Sun, tile: Tile) -> Bool {
  // No building is too far away to be looked at.
  claim every distance: Size {
    if hides_sun(sun, tile, distance) { result }
  }

  claim if result {
    any distance in 0..=max_floors * sun.shadow_per_floor { hides_sun(sun, tile, distance) }
  }

  for distance in 0..=max_floors * sun.shadow_per_floor {
    if hides_sun(sun, tile, distance) { return true }
  }

  false
}
