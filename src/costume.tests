const spot = Tile { x: 0, y: 0 }

test "the cape is on her back, and has three panels at different angles" {
  mirrors = Pose { facing: 0 }.mirrors(spot)
  expect mirrors.map(mirror => mirror.facing) == [165, 180, 195]
  expect mirrors.all(mirror => mirror.at.tile().y == 1)
}

test "each arm opens two more panels, on its own side" {
  left = Pose { facing: 0, is_left_open: true }.mirrors(spot)
  expect left.size == 5
  expect left.count(mirror => mirror.part == :left_arm and mirror.at.tile().x < 0) == 2

  right = Pose { facing: 0, is_right_open: true }.mirrors(spot)
  expect right.size == 5
  expect right.count(mirror => mirror.part == :right_arm and mirror.at.tile().x > 0) == 2
}

test "her left side is a mirror image of her right" {
  panels = Panel.all
  for index, panel in panels {
    twin = panels[panels.size - 1 - index]
    expect panel.worn_at + twin.worn_at == 360 and panel.angle + twin.angle == 360
    expect panel.reach == twin.reach
  }
}

test "the panels turn with her, and go where she goes" {
  pose = Pose { facing: 0, is_left_open: true, is_right_open: true }
  elsewhere = Tile { x: 40, y: -3 }
  for facing in 0..360 {
    (sine, cosine) = (F64(facing).to_radians().sin(), F64(facing).to_radians().cos())
    mirrors = Pose { ..pose, facing }.mirrors(elsewhere)
    for index, upright in pose.mirrors(spot) {
      expect mirrors[index].facing == (upright.facing + facing) % 360

      // Both places were rounded to a dot, which can put them 1.21 apart on an axis.
      (x, y) = (F64(upright.at.x - spot.center().x), F64(upright.at.y - spot.center().y))
      at = mirrors[index].at
      expect (F64(at.x - elsewhere.center().x) - (x * cosine - y * sine)).abs() < 1.21
      expect (F64(at.y - elsewhere.center().y) - (x * sine + y * cosine)).abs() < 1.21
    }
  }
}

test "a spin carries on past north" {
  var pose = Pose { facing: 2, spin: :counterclockwise }
  for _ in 0..2 { pose.tick() }
  expect pose.facing == 358
}

test "no panel can throw light back through the dancer" {
  for facing in 0..360 {
    for mirror in Pose { facing, is_left_open: true, is_right_open: true }.mirrors(spot) {
      for angle in -89..=89 {
        for distance in 0..12 {
          expect mirror.at.toward(turned(mirror.facing, angle), distance).tile() != spot
        }
      }
    }
  }
}
