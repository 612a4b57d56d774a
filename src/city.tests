test "a street has nine tiles of road between two sidewalks of three" {
  for y in -4..=4 { expect ground(Tile { x: 16, y }) == :road }
  for y in [-7, -6, -5, 5, 6, 7] { expect ground(Tile { x: 16, y }) == :sidewalk }
  for y in [-8, 8] { expect ground(Tile { x: 16, y }) is :building(_) | :lawn }
}

test "a side street cuts through the sidewalk, and ends at the edge of town" {
  expect ground(Tile { x: 32, y: 6 }) == :road
  expect ground(Tile { x: 32, y: -25 }) is :building(_)
}

test "a tower's shadow falls away from the sun, and ends where its height says" {
  // The tower's north wall is at y = 8. At midday its shadow is 45 dots long, or 11 tiles, and
  // leans a little to the east.
  expect ground(Tile { x: 16, y: 8 }) == :building(9)
  expect is_in_shadow(:midday, Tile { x: 17, y: 7 })
  expect is_in_shadow(:midday, Tile { x: 19, y: -3 })
  expect not is_in_shadow(:midday, Tile { x: 19, y: -4 })

  // Its south side is the sunny one, and the low building next to it doesn't shade the road.
  expect not is_in_shadow(:midday, Tile { x: 16, y: 25 })
  expect not is_in_shadow(:midday, Tile { x: 12, y: 3 })
}

test "the sun shines down a side street" { expect not is_in_shadow(:midday, Tile { x: 32, y: 0 }) }
