// Robot dancers march the whole route, to check that the game rewards what it says it does.
import ./city { Sun }
import ./costume { Pose, Spin }
import ./parade { Parade }
import ./route

fn march(sun: Sun, dance: fn(edit Parade)) -> Parade {
  var parade = Parade.new(sun)
  while not parade.is_over() {
    dance(edit parade)
    parade.tick()
  }

  parade
}

fn idler(sun: Sun) -> Parade {
  march(sun, (edit _parade) => {})
}

fn whirler(sun: Sun, spin: Spin, is_open: Bool) -> Parade {
  march(sun, (edit parade) => {
    parade.pose = Pose { ..parade.pose, spin, is_left_open: is_open, is_right_open: is_open }
  })
}

// Twice a second, she picks the pose that does best over the next second.
fn artist(sun: Sun, may_open: Bool) -> Parade {
  march(sun, (edit parade) => {
    if parade.ticks % 10 != 0 { return }
    var poses = List<Pose>()
    for spin in [Spin.counterclockwise, Spin.clockwise] {
      for arms in 0..if may_open { 4 } else { 1 } {
        poses.push(Pose {
          ..parade.pose,
          spin,
          is_left_open: arms % 2 == 1,
          is_right_open: arms >= 2,
        })
      }
    }

    parade.pose = poses.max_by(pose => promise(parade, pose)) else panic("there are poses")
  })
}

fn promise(parade: Parade, pose: Pose) -> Int {
  var future = copy parade, score = 0
  future.pose = pose
  for _ in 0..16 {
    future.tick()
    score += future.beams().size - 10 * future.band.dazzled_count()
  }

  score + 5 * future.crowd.applause() - degrees_off_course(future)
}

// How far the cape is from throwing its light up the street. She looks less than a second ahead, so
// without this she can get stuck in the gap between the band and the dark.
fn degrees_off_course(parade: Parade) -> Int {
  ahead = 90 * Int(route.block_at(parade.step()).heading)
  ideal = parade.sun.bearing + ((ahead - parade.sun.bearing + 180).floor_mod(360) - 180) / 2
  max(((parade.pose.facing - ideal).floor_mod(360) - 180).abs() - 30, 0)
}

test "standing still wins next to nothing" { expect idler(each(Sun.all)).crowd.applause() < 50 }

test "under every sun, sparing the band wins far more than whirling does" {
  set_time_limit(120s)
  sun = each(Sun.all)
  careful = artist(sun, may_open: true)
  expect careful.delay() < 5s
  for spin in [Spin.counterclockwise, Spin.clockwise] {
    for is_open in [false, true] {
      wild = whirler(sun, spin, is_open)
      expect wild.delay() > 15s and 2 * careful.crowd.applause() > 3 * wild.crowd.applause()
    }
  }
}

test "opening the arms is worth the risk" {
  set_time_limit(120s)
  expect artist(:midday, may_open: true).crowd.applause()
    > artist(:midday, may_open: false).crowd.applause()
}
