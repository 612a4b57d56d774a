test "the center line is unbroken, and never comes back to a tile" {
  var seen = Set<Tile>()
  for step in -10..=last_step {
    (tile, next) = (center_line(step), center_line(step + 1))
    expect (next.x - tile.x).abs() + (next.y - tile.y).abs() == 1
    expect not seen.has(tile)
    seen.add(tile)
  }
}

test "lanes count to the marchers' right" {
  expect place(10, 2) == Tile { x: 10, y: 66 }    // going east
  expect place(74, 2) == Tile { x: 66, y: 54 }    // going north
  expect place(106, -1) == Tile { x: 54, y: 33 }  // going west
}

test "every lane stays on the road, and takes a corner without a leap" {
  for step in -10..=last_step {
    for lane in -2..=2 {
      (tile, next) = (place(step, lane), place(step + 1, lane))
      expect city.ground(tile) == :road
      expect (next.x - tile.x).abs() <= 2 and (next.y - tile.y).abs() <= 2
    }
  }
}

test "under every sun, most of the route is sunny and some is in shadow" {
  sun = each(city.Sun.all)
  var shaded = 0
  for step in 0..last_step {
    if city.is_in_shadow(sun, center_line(step)) { shaded += 1 }
  }

  expect last_step / 12 <= shaded <= last_step / 3
}

test "lanes never cross, and nobody steps back, even on the inside of a corner" {
  var lane_of = Map<Tile, Int>()
  for step in -10..=last_step {
    for lane in -2..=2 {
      (tile, next, heading) = (place(step, lane), place(step + 1, lane), block_at(step).heading)
      expect lane_of.get_or_insert(tile, lane) == lane
      expect (next.x - tile.x) * heading.dx + (next.y - tile.y) * heading.dy >= 0
    }
  }
}
