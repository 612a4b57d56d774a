const origin = Dot { x: 0, y: 0 }

// East and north, as floats.
fn vector(bearing: Bearing) -> (F64, F64) {
  (F64(bearing).to_radians().sin(), F64(bearing).to_radians().cos())
}

expect turned(350, 20) == 10 and turned(10, -20) == 350
expect Dot { x: -1, y: 4 }.tile() == Tile { x: -1, y: 1 }
expect Tile { x: -3, y: 5 }.center().tile() == Tile { x: -3, y: 5 }

test "bearings are a compass's" {
  expect origin.toward(0, 10) == Dot { x: 0, y: -10 }
  expect origin.toward(90, 10) == Dot { x: 10, y: 0 }
  expect origin.toward(225, 10) == Dot { x: -7, y: 7 }
}

test "a line of dots is straight, and has no gap for a beam to jump" {
  for bearing in 0..360 {
    (east, north) = vector(bearing)
    for distance in 1..=800 {
      (before, dot) = (origin.toward(bearing, distance - 1), origin.toward(bearing, distance))
      expect (dot.x - before.x).abs() <= 1 and (dot.y - before.y).abs() <= 1
      expect (F64(dot.x) - east * F64(distance)).abs() < 0.51
      expect (F64(dot.y) + north * F64(distance)).abs() < 0.51
    }
  }
}

test "a diagonal step cuts the corner that the exact line does" {
  for bearing in 0..360 {
    (east, north) = vector(bearing)
    for distance in 1..=200 {
      (last, next) = (origin.toward(bearing, distance - 1), origin.toward(bearing, distance))
      cut = origin.corner_cut(bearing, distance)
      if last.x == next.x or last.y == next.y {
        expect cut is none
        continue
      }

      // How far along the line it leaves the last dot's column, and its row.
      (to_column, to_row) = (F64(last.x + next.x) / 2.0 / east, F64(last.y + next.y) / -2.0 / north)
      (sideways, upright) = (Dot { ..last, x: next.x }, Dot { ..last, y: next.y })
      if bearing % 90 == 45 {
        expect cut is none
      } else if (to_column - to_row).abs() > 0.01 {  // The sines are rounded.
        expect cut == if to_column < to_row { sideways } else { upright }
      }
    }
  }
}

test "a mirror that faces the sun throws it back, and one that's edge-on throws nothing" {
  expect reflect(200, 200) == 200
  expect reflect(90, 45) == 0
  expect reflect(350, 20) == 50
  expect reflect(90, 0) is none and reflect(90, 180) is none and reflect(90, 270) is none
}

test "every reflection agrees with the formula for vectors" {
  for sun in 0..360 {
    for facing in 0..360 {
      (s, n) = (vector(sun), vector(facing))
      cosine = s.0 * n.0 + s.1 * n.1
      beam = reflect(sun, facing)
      expect (beam is not none) == (cosine > 0.001)
      thrown = vector(beam else continue)
      expect (thrown.0 - (2.0 * cosine * n.0 - s.0)).abs() < 0.001
      expect (thrown.1 - (2.0 * cosine * n.1 - s.1)).abs() < 0.001
    }
  }
}
