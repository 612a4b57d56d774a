// The midday sun is at 195 degrees.
const empty_street = Scene { sun: :midday }

fn mirror_at(x: Int, y: Int, facing: Bearing) -> Mirror {
  Mirror { part: :cape, at: Tile { x, y }.center(), facing }
}

test "a beam crosses the road and the sidewalk, and stops at the wall" {
  beam = empty_street.beam_from(mirror_at(12, 0, 187)) else panic("it's in the sun")
  expect beam.bearing == 179 and beam.target() == Tile { x: 12, y: 8 }
}

test "a panel throws nothing in a tower's shadow, or with its back to the sun" {
  expect empty_street.beam_from(mirror_at(19, 0, 187)) is none
  expect empty_street.beam_from(mirror_at(12, 0, 15)) is none
}

test "a beam down an empty street ends at the edge of town" {
  beam = empty_street.beam_from(mirror_at(0, 0, 142)) else panic("it's in the sun")
  expect beam.bearing == 89 and beam.target() == Tile { x: 121, y: -2 }
}
