import ./band { Band }
import ./costume { Pose }
import ./exact { Ray }
import ./route
import ./spectator { Cheer }

// The midday sun is at 195 degrees.
fn beam_in_street(mirror: Mirror, drummers: List<Tile> = []) -> Beam? {
  crowd = Crowd.new()
  Scene { sun: :midday, crowd, drummers }.beam_from(mirror)
}

fn mirror_at(x: Int, y: Int, facing: Bearing) -> Mirror {
  Mirror { part: :cape, at: Tile { x, y }.center(), facing }
}

test "a beam crosses the road and the sidewalk, and stops at the wall" {
  beam = beam_in_street(mirror_at(12, 0, 187)) else panic("it's in the sun")
  expect beam.bearing == 179 and beam.target() == Tile { x: 12, y: 8 }
}

test "a panel throws nothing in a tower's shadow, or with its back to the sun" {
  expect beam_in_street(mirror_at(19, 0, 187)) is none
  expect beam_in_street(mirror_at(12, 0, 15)) is none
}

test "a panel throws nothing where just the corner of a tower hides the sun" {
  // The line from this tile of Linden Hill to the evening sun goes through the tower's corner.
  expect city.ground(Tile { x: 19, y: 13 }) == :building(9)
  crowd = Crowd.new()
  expect Scene { sun: :evening, crowd, drummers: [] }.beam_from(mirror_at(33, 7, 245)) is none
}

test "a beam down an empty street ends at the edge of town" {
  beam = beam_in_street(mirror_at(0, 0, 142)) else panic("it's in the sun")
  expect beam.bearing == 89 and beam.target() == Tile { x: 121, y: -2 }
}

test "a spectator stops a beam and shields whoever is behind, even in a cheer or a squint" {
  var crowd = Crowd.new()
  front = crowd.people.keys().first_where(tile => {
    tile.y == 5
      and crowd.people.has(Tile { ..tile, y: 7 })
      and not city.is_in_shadow(:midday, Tile { ..tile, y: 0 })
  }) else panic("somebody stands behind somebody else")

  // A flash, a cheer, and then a glare.
  for tick, is_lit in [true, false, true, true, true, true, true, true, false] {
    beam = Scene { sun: :midday, crowd, drummers: [] }.beam_from(mirror_at(front.x, 0, 187))
    expect beam?.target() == front
    crowd.watch(if is_lit { [front] } else { [] }, Cheer { applause: 1, tick })
  }

  expect crowd.people[front].cheer is not none and crowd.people[front].eyes is :squinting(_)
}

test "the nearer of two drummers stops a beam" {
  (near, far) = (Tile { x: 12, y: 2 }, Tile { x: 12, y: 4 })
  expect beam_in_street(mirror_at(12, 0, 187), [far, near])?.target() == near
}

// A beam on bearing 135 goes diagonally from (12, 0) to (13, 1), and on to (14, 2).
fn target_past(drummers: List<Tile>) -> Tile? {
  beam_in_street(mirror_at(12, 0, 165), drummers)?.target()
}

test "two who stand corner to corner stop a beam, and shield whoever is behind" {
  (east, south, behind) = (Tile { x: 13, y: 0 }, Tile { x: 12, y: 1 }, Tile { x: 13, y: 1 })
  expect target_past([east, south]) == east
  expect target_past([behind, south, east]) == east
}

test "a beam that only touches one person's corner goes on" {
  (beside, behind) = (each(Tile { x: 13, y: 0 }, Tile { x: 12, y: 1 }), Tile { x: 14, y: 2 })
  expect target_past([beside, behind]) == behind
}

// The game's sines are rounded, which can put a long beam this many dots off its line.
const slack = 0.01

// The claims follow the same line of dots as the code, so this asks the tiles themselves.
fn expect_first_hit(scene: Scene, beam: Beam) {
  ray = Ray(beam.mirror.at, beam.bearing)
  (start, target) = (beam.mirror.at.tile(), beam.target())
  reach = ray.entry(target, slack) else panic("a beam lit {target}, which is off its line")
  for x in min(start.x, target.x)..=max(start.x, target.x) {
    for y in min(start.y, target.y)..=max(start.y, target.y) {
      tile = Tile { x, y }
      if tile != target and (ray.entry(tile, -slack) else reach) >= reach { continue }

      is_taken = city.ground(tile) is :building(_)
        or scene.crowd.people.has(tile)
        or scene.drummers.has(tile)
      expect is_taken == (tile == target)
    }
  }
}

test "all along the route, a beam lights the first thing that its exact line meets" {
  set_time_limit(120s)
  (sun, crowd) = (each(Sun.all), Crowd.new())
  var bearings = Set<Int>()
  for step in 0..=route.last_step {
    scene = Scene { sun, crowd, drummers: Band.new().tiles(step) }
    for facing in step % 7..360 by 7 {
      pose = Pose { facing, is_left_open: true, is_right_open: true }
      for mirror in pose.mirrors(route.place(step, facing % 5 - 2)) {
        beam = scene.beam_from(mirror) else continue
        expect_first_hit(scene, beam)
        bearings.add(beam.bearing)
      }
    }
  }

  // That's every other degree, but for the one that would need a panel edge-on to the sun.
  expect bearings.size == 179
}
