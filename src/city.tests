test "a street has nine tiles of road between two sidewalks of three" {
  for y in -4..=4 { expect ground(Tile { x: 16, y }) == :road }
  for y in [-7, -6, -5, 5, 6, 7] { expect ground(Tile { x: 16, y }) == :sidewalk }
  for y in [-8, 8] { expect ground(Tile { x: 16, y }) is :building(_) | :lawn }
}

test "a side street cuts through the sidewalk, and ends at the edge of town" {
  expect ground(Tile { x: 32, y: 6 }) == :road
  expect ground(Tile { x: 32, y: -25 }) is :building(_)
}

test "a tower's shadow falls away from the sun, and ends where its height says" {
  // The tower's north wall is at y = 8. At midday its shadow is 45 dots long, or 11 tiles, and
  // leans a little to the east.
  expect ground(Tile { x: 16, y: 8 }) == :building(9)
  expect is_in_shadow(:midday, Tile { x: 17, y: 7 })
  expect is_in_shadow(:midday, Tile { x: 19, y: -3 })
  expect not is_in_shadow(:midday, Tile { x: 19, y: -4 })

  // Its south side is the sunny one, and the low building next to it doesn't shade the road.
  expect not is_in_shadow(:midday, Tile { x: 16, y: 25 })
  expect not is_in_shadow(:midday, Tile { x: 12, y: 3 })
}

test "the sun shines down a side street" { expect not is_in_shadow(:midday, Tile { x: 32, y: 0 }) }

// Whether each of the four dots around a point is in a building that shades this far.
fn shading_around(x: F64, y: F64, floors_needed: Int) -> List<Bool> {
  [(0.0, 0.0), (0.0, 1.0), (1.0, 0.0), (1.0, 1.0)].map(((east, south)) => {
    tile = Tile {
      x: ((x + east) / 4.0).floor().to_int() else panic("it's finite"),
      y: ((y + south) / 4.0).floor().to_int() else panic("it's finite"),
    }

    ground(tile) is :building(floors) and floors >= floors_needed
  })
}

// The claim on `is_in_shadow` shares `hides_sun` with the code, so this works it out in floats. The
// two may only differ where a sunbeam passes within a dot of a wall.
test "all over town, a tile is in shadow just when a building is between it and the sun" {
  (sun, degrees, dots_per_floor) =
    each((Sun.morning, 115.0, 6), (Sun.midday, 195.0, 5), (Sun.evening, 245.0, 7))
  (east, north) = (F64(degrees).to_radians().sin(), F64(degrees).to_radians().cos())
  for x in -8..=104 {
    for y in -8..=72 {
      var is_surely_shaded = false, may_be_shaded = false
      for distance in 0..80 {
        shading = shading_around(
          F64(4 * x + 2) + east * F64(distance),
          F64(4 * y + 2) - north * F64(distance),
          floors_needed: distance.ceil_div(dots_per_floor),
        )
        if not shading.has(false) { is_surely_shaded = true }
        if shading.has(true) { may_be_shaded = true }
      }

      is_shaded = is_in_shadow(sun, Tile { x, y })
      expect if is_shaded { may_be_shaded } else { not is_surely_shaded }
    }
  }
}
