import ./exact { Ray }

test "a street has nine tiles of road between two sidewalks of three" {
  for y in -4..=4 { expect ground(Tile { x: 16, y }) == :road }
  for y in [-7, -6, -5, 5, 6, 7] { expect ground(Tile { x: 16, y }) == :sidewalk }
  for y in [-8, 8] { expect ground(Tile { x: 16, y }) is :building(_) | :lawn }
}

test "a side street cuts through the sidewalk, and ends at the edge of town" {
  expect ground(Tile { x: 32, y: 6 }) == :road
  expect ground(Tile { x: 32, y: -25 }) is :building(_)
}

test "a tower's shadow falls away from the sun, and ends where its height says" {
  // The tower's north wall is at y = 8. At midday its shadow is 45 dots long, or 11 tiles, and
  // leans a little to the east.
  expect ground(Tile { x: 16, y: 8 }) == :building(9)
  expect is_in_shadow(:midday, Tile { x: 17, y: 7 })
  expect is_in_shadow(:midday, Tile { x: 19, y: -3 })
  expect not is_in_shadow(:midday, Tile { x: 19, y: -4 })

  // Its south side is the sunny one, and the low building next to it doesn't shade the road.
  expect not is_in_shadow(:midday, Tile { x: 16, y: 25 })
  expect not is_in_shadow(:midday, Tile { x: 12, y: 3 })
}

test "the sun shines down a side street" { expect not is_in_shadow(:midday, Tile { x: 32, y: 0 }) }

// The claim on `is_in_shadow` shares `hides_sun` with the code, so this works it out in floats.
test "all over town, a tile is in shadow just when a building is between it and the sun" {
  (sun, degrees, dots_per_floor) =
    each((Sun.morning, 115, 6), (Sun.midday, 195, 5), (Sun.evening, 245, 7))

  // The tiles on the way to the sun from (0, 0), and how far off each is.
  ray = Ray(Tile { x: 0, y: 0 }.center(), degrees)
  var way = List<(Tile, F64)>()
  for x in -20..=20 {
    for y in -20..=20 {
      if ray.entry(Tile { x, y }) is some(distance) { way.push((Tile { x, y }, distance)) }
    }
  }

  for x in -8..=104 {
    for y in -8..=72 {
      expect is_in_shadow(sun, Tile { x, y }) == way.any(((offset, distance)) => {
        ground(Tile { x: x + offset.x, y: y + offset.y }) is :building(floors)
          and distance <= F64(floors * dots_per_floor)
      })
    }
  }
}
