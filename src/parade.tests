import ./costume { Spin }
import ./dances { danced }

type Step = Int where 0 <= it <= route.last_step

// The cape is square on to the midday sun.
fn parade_at(step: Step) -> Parade {
  Parade { ..Parade.new(:midday), pose: Pose { facing: 15 }, progress: step * progress_per_step }
}

test "the parade takes a step every seven ticks, and stops at the end" {
  var parade = parade_at(route.last_step - 2)
  for _ in 0..7 { parade.tick() }
  expect parade.step() == route.last_step - 1 and not parade.is_over()
  for _ in 0..20 { parade.tick() }
  expect parade.step() == route.last_step and parade.is_over()
}

test "a sidestep goes the way that it points, as far as the outside lane" {
  var parade = parade_at(10)
  parade.sidestep(:north)
  expect parade.dancer_tile() == Tile { x: 10, y: 63 }
  for _ in 0..9 { parade.sidestep(:south) }
  expect parade.dancer_tile() == Tile { x: 10, y: 66 }

  parade = parade_at(74)
  parade.sidestep(:west)
  expect parade.dancer_tile() == Tile { x: 63, y: 54 }
}

test "a sidestep never goes against its arrow, even in a corner" {
  var parade = parade_at(0)
  for step in 0..=route.last_step {
    for lane in -2..=2 {
      for toward in Heading.all {
        parade = Parade { ..parade, progress: step * progress_per_step, lane }
        from = parade.dancer_tile()
        parade.sidestep(toward)
        to = parade.dancer_tile()
        expect (to.x - from.x) * toward.dx + (to.y - from.y) * toward.dy
          == if parade.lane == lane { 0 } else { 1 }
      }
    }
  }
}

test "the dancer can't step ahead of the parade or fall behind it" {
  var parade = parade_at(10)
  parade.sidestep(each(Heading.east, Heading.west))
  expect parade.dancer_tile() == Tile { x: 10, y: 64 }
}

test "no panel is ever inside a wall or a spectator" {
  start = parade_at(0)
  pose = Pose { facing: 0, is_left_open: true, is_right_open: true }
  var reach = Set<Tile>()
  for facing in 0..360 {
    reach.extend(
      Pose { ..pose, facing }.mirrors(Tile { x: 0, y: 0 }).map(mirror => mirror.at.tile())
    )
  }

  for step in 0..=route.last_step {
    for lane in -2..=2 {
      dancer = route.place(step, lane)
      for offset in reach {
        tile = Tile { x: dancer.x + offset.x, y: dancer.y + offset.y }
        expect city.ground(tile) is not :building(_) and not start.crowd.people.has(tile)
      }
    }
  }
}

test "on the inside of a corner an arm can reach a drummer, who covers that panel" {
  // At 340 degrees a beam from the cape, which is clear of him, reaches him too.
  (facing, is_hit) = each((330, false), (340, true))
  pose = Pose { facing, is_left_open: true, is_right_open: true }
  var parade = Parade { ..parade_at(67), sun: :morning, lane: -2, pose }
  drummer = parade.band.tiles(67)[0]
  expect parade.mirrors().any(mirror => mirror.at.tile() == drummer)
  expect parade.beams().all(beam => beam.mirror.at.tile() != drummer)
  parade.tick()
  expect parade.band.drummers[0].is_dazzled() == is_hit
}

test "wherever a panel touches the band, it's dark, and only the other panels' beams dazzle" {
  set_time_limit(120s)
  start = Parade.new(each(Sun.all))
  var darkened = 0
  for step in 0..route.last_step {
    drummers = start.band.tiles(step)
    for lane in -2..=2 {
      for facing in 0..360 {
        pose = Pose { facing, is_left_open: true, is_right_open: true }
        mirrors = pose.mirrors(route.place(step, lane))
        if not mirrors.any(mirror => drummers.has(mirror.at.tile())) { continue }

        // These would shine if the band weren't there.
        open_street = Scene { sun: start.sun, crowd: start.crowd, drummers: [] }
        sunlit = mirrors.filter(mirror => open_street.beam_from(mirror) is not none)

        var parade = Parade { ..start, progress: step * progress_per_step, lane, pose }
        parade.tick()
        beams = parade.beams()
        expect beams.map(beam => beam.mirror)
          == sunlit.filter(mirror => not drummers.has(mirror.at.tile()))
        expect parade.band.drummers.map(drummer => drummer.is_dazzled())
          == drummers.map(tile => beams.any(beam => beam.length > 0 and beam.target() == tile))
        darkened += sunlit.size - beams.size
      }
    }
  }

  expect darkened > 100
}

test "the cape can reach a drummer too, but only for one step of a corner, in the inside lane" {
  start = parade_at(0)
  var by_arm = Set<(Int, Int)>(), by_cape = Set<(Int, Int)>()
  for step in 0..=route.last_step {
    drummers = start.band.tiles(step)
    for lane in -2..=2 {
      for facing in 0..360 {
        pose = Pose { facing, is_left_open: true, is_right_open: true }
        for mirror in pose.mirrors(route.place(step, lane)) {
          if not drummers.has(mirror.at.tile()) { continue }
          if mirror.part == :cape { by_cape.add((step, lane)) } else { by_arm.add((step, lane)) }
        }
      }
    }
  }

  // Each corner's step, and its inside lane.
  corners = [(64, -2), (96, -2), (128, 2), (160, 2), (224, 2)]
  expect by_cape == Set.of(corners.map(((corner, inside)) => (corner + 3, inside)))
  expect by_arm.all(((step, lane)) => {
    corners.any(((corner, inside)) => 2 <= step - corner <= 4 and (lane - inside).abs() <= 1)
  })
}

test "a spin swings the beams twice as far as the dancer turns" {
  var parade = parade_at(0)
  expect parade.beams().map(beam => beam.bearing) == [165, 195, 225]
  parade.pose.spin = :clockwise
  for _ in 0..5 { parade.tick() }
  expect parade.beams().map(beam => beam.bearing) == [185, 215, 245]
}

test "a shadow takes the beams, and an open arm can reach out of it" {
  var parade = parade_at(20)
  expect parade.beams().is_empty()
  parade.pose.is_right_open = true
  expect parade.beams().map(beam => beam.mirror.part) == [:right_arm]
}

test "a beam doesn't slip between two spectators who stand corner to corner" {
  var parade = Parade { ..parade_at(10), lane: 1, pose: Pose { facing: 28 } }
  (pair, behind) = ([Tile { x: 9, y: 69 }, Tile { x: 10, y: 70 }], Tile { x: 9, y: 71 })
  expect parade.beams().first_where(beam => beam.bearing == 191)?.target() == pair[0]

  parade.tick()
  expect pair.map(tile => parade.crowd.people[tile].eyes) == [:flashed(1), :watching]
  expect parade.crowd.people[behind].eyes == :watching
}

test "a beam doesn't go through the corner of a spectator who stands alone" {
  var parade = Parade { ..parade_at(6), sun: :morning, pose: Pose { facing: 276 } }
  (front, behind) = (Tile { x: 12, y: 58 }, Tile { x: 15, y: 57 })
  expect parade.beams().first_where(beam => beam.bearing == 47)?.target() == front

  parade.tick()
  expect [front, behind].map(tile => parade.crowd.people[tile].eyes) == [:flashed(1), :watching]
}

test "a sweep across the sidewalk wins cheers, which are louder with an arm open" {
  is_open = each(false, true)
  var parade = parade_at(9)
  parade.pose = Pose { ..parade.pose, spin: :counterclockwise, is_right_open: is_open }
  for _ in 0..8 { parade.tick() }
  cheers = parade.crowd.people.values().filter_map(person => person.cheer)
  expect cheers.size >= 3 and cheers.all(cheer => cheer.applause == if is_open { 5 } else { 3 })
}

test "a beam that's held on someone for a whole step makes them squint" {
  var parade = parade_at(9)
  faces = parade.beams()
    .filter_map(beam => parade.crowd.people.get(beam.target()).map(_ => beam.target()))
  for _ in 0..6 { parade.tick() }
  expect faces.size > 0 and faces.all(tile => parade.crowd.people[tile].eyes is :squinting(_))
  expect parade.crowd.applause() == 0
}

// The middle of the cape throws its beam due west, at the band.
fn parade_with_light_on_band() -> Parade {
  var parade = parade_at(9)
  parade.pose.facing = 52
  parade.tick()
  parade
}

test "a beam in a drummer's eyes slows the march, until the drummer recovers" {
  var parade = parade_with_light_on_band()
  expect parade.band.dazzled_count() > 0 and parade.pace() == 8 - parade.band.dazzled_count()

  parade.pose.facing = parade.sun.bearing  // This turns the cape away from the sun.
  (start, slow_pace) = (parade.progress, parade.pace())
  for _ in 0..50 { parade.tick() }
  expect parade.progress == start + 50 * slow_pace and parade.pace() == 8
}

test "a cheer is only worth one while a drummer is dazzled" {
  var parade = parade_with_light_on_band()
  parade.pose.spin = :counterclockwise
  for _ in 0..40 { parade.tick() }
  cheers = parade.crowd.people.values().filter_map(person => person.cheer)
  expect cheers.size >= 3 and cheers.all(cheer => cheer.applause == 1)
}

test "she starts in the light, and can open both arms without dazzling anyone" {
  var parade = Parade.new(each(Sun.all))
  expect parade.beams().size == 3
  parade.pose = Pose { ..parade.pose, is_left_open: true, is_right_open: true }
  for _ in 0..40 { parade.tick() }
  expect parade.band.groove() == 7
}

// Tries every step, every lane and every facing that a spin can bring her to, with both arms open,
// and calls `visit` for each beam.
fn try_every_pose(sun: Sun, visit: fn(Parade, Beam)) {
  var parade = Parade.new(sun)
  parade.pose = Pose { ..parade.pose, spin: :clockwise, is_left_open: true, is_right_open: true }
  opening = parade.pose.facing
  for step in 0..=route.last_step {
    parade.progress = step * progress_per_step
    for lane in -2..=2 {
      parade.lane = lane
      loop {
        for beam in parade.beams() { visit(parade, beam) }
        parade.pose.tick()
        if parade.pose.facing == opening { break }
      }
    }
  }
}

// Whether this spectator cheers if she spins on through her present pose, one way or the other.
fn can_win(parade: Parade, face: Tile) -> Bool {
  [Spin.clockwise, Spin.counterclockwise].any(spin => {
    var future = copy parade
    future.pose.spin = spin
    future.pose.facing = turned(parade.pose.facing, -spin.degrees_per_tick)
    for _ in 0..spectator.glare_ticks { future.tick() }
    future.crowd.people[face].cheer is not none
  })
}

test "under every sun, all forty spectators in every block can be lit, and won" {
  set_time_limit(120s)
  var won = Set<Tile>()
  try_every_pose(each(Sun.all), (parade, beam) => {
    face = beam.target()
    if parade.crowd.people.has(face) and not won.has(face) and can_win(parade, face) {
      won.add(face)
    }
  })

  people = Crowd.new().people
  expect people.keys().filter(tile => not won.has(tile)) == []
  expect route.Block.all.all(block => won.count(tile => people[tile].block == block) == 40)
}

test "the crowd is the same in every parade, and under every sun" {
  expect Parade.new(each(Sun.all)).crowd.people == Parade.new(:morning).crowd.people
}

fn outcome(parade: Parade) -> (Int, Int, Duration) {
  (parade.crowd.applause(), parade.contest.total(), parade.delay())
}

test "backing up gives her another go at a judge, and makes the parade late" {
  var parade = danced(:morning, dances.second_go, 9s)
  expect parade.step() == 25 and outcome(parade) == (106, 2, 0s)
  parade.back_up()
  expect parade.step() == 9 and outcome(parade) == (106, 2, 5.6s) and parade.back_ups_left == 2

  expect danced(:morning, dances.second_go, 9.75s).contest.total() == 2
  expect danced(:morning, dances.second_go, 9.8s).contest.card(:station).ribbons.left_arm
  expect outcome(danced(:morning, dances.second_go)) == (266, 3, 5.6s)
  expect outcome(danced(:morning, dances.second_go.replace("b 9, ", ""))) == (321, 2, 0s)
}

test "she backs up no further than the start, where trying again uses none up" {
  var parade = danced(:morning, "", 2s)
  expect parade.step() == 5
  for _ in 0..2 {
    parade.back_up()
    expect parade.progress == 0 and parade.back_ups_left == 2
  }

  expect outcome(danced(:morning, "b 2, b 2, d 5, x 5.5, a 6, z 7.5, s 10.5")) == (247, 3, 2s)
}

test "one tick takes her off the very start" {
  parade = danced(:morning, "b 0, b 0.05")
  expect parade.back_ups_left == 2 and parade.delay() >= 50ms
}

test "she can back up three times, and no more" {
  dance = "{dances.three_ribbons}, b 20, b 26, b 31, b 37"
  for (time, from, to, left) in [
    (20s, 57, 41, 2),
    (26s, 58, 42, 1),
    (31s, 56, 40, 0),
    (37s, 57, 57, 0),
  ] {
    var parade = danced(:morning, dance, time)
    expect parade.step() == from
    parade.back_up()
    expect parade.step() == to and parade.back_ups_left == left
  }

  expect outcome(danced(:morning, dance)) == (247, 3, 16.8s)
}

test "a dazzle carries on from where it was when she backs up" {
  dance = "d 0, a 3, s 6.5"
  var parade = danced(:morning, dance, 7s)
  expect (parade.step(), parade.band.dazzled_count(), parade.band.groove()) == (12, 2, 1)
  parade.back_up()
  expect (parade.progress, parade.band.dazzled_count(), parade.band.groove()) == (0, 2, 1)

  for keys in [dance, "{dance}, b 7"] {
    expect danced(:morning, keys, 7.2s).band.dazzled_count() > 0
    expect danced(:morning, keys, 7.25s).band.dazzled_count() == 0
  }
}

test "a flash and a squint carry on from where they were when she backs up" {
  // Station Row's judge is flashed at 3.15 s, and the light has become a glare by 3.4 s.
  judge = contest.judge_of(:station)
  flashed = danced(:morning, "b 3.2", 3.25s)
  expect flashed.crowd.people[judge].cheer?.tick == 65 and flashed.contest.total() == 1

  squinting = danced(:morning, "b 3.4", 3.45s)
  expect squinting.crowd.people[judge].eyes == :squinting(49) and squinting.contest.total() == 0
}
