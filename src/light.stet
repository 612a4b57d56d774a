// Follows sunlight from a mirror to whatever stops it.
import ./city { Sun }
import ./costume { Mirror }
import ./crowd { Crowd }
import ./geometry { Bearing, Dot, Tile, reflect }

// All that decides where light can go.
pub data Scene { sun: Sun, crowd: read Crowd, drummers: List<Tile> }

// It leaves its mirror on `bearing`, crosses `length` dots, and lands on `end`. That's the next dot
// on its line, or one beside it if the beam runs into a corner.
pub data Beam { mirror: Mirror, bearing: Bearing, length: Size, end: Dot }

pub fn Beam.dot(self, distance: Int) -> Dot { @mirror.at.toward(@bearing, distance) }

// The tile that the beam hits, which is the only one that it lights.
pub fn Beam.target(self) -> Tile { @end.tile() }

fn Scene.is_blocked(self, tile: Tile) -> Bool {
  city.ground(tile) is :building(_) or @crowd.people.has(tile) or @drummers.has(tile)
}

// Whether a step goes diagonally between two things that stand corner to corner.
fn Scene.is_pinched(self, from: Tile, to: Tile) -> Bool {
  from.x != to.x
    and from.y != to.y
    and @is_blocked(Tile { x: to.x, y: from.y })
    and @is_blocked(Tile { x: from.x, y: to.y })
}

pub fn Scene.beam_from(self, mirror: Mirror) -> Beam? {
  // A panel throws a beam just when it's sunlit, clear of the band and turned toward the sun.
  claim (result is not none)
    == (not city.is_in_shadow(@sun, mirror.at.tile())
      and not is_covered(self, mirror)
      and reflect(@sun.bearing, mirror.facing) is not none)

  claim if result is some(beam) { beam.mirror == mirror and is_true_beam(self, beam) }

  // Every beam hits something, so the game can't hang on one.
  claim terminates

  if city.is_in_shadow(@sun, mirror.at.tile()) or @drummers.has(mirror.at.tile()) { return none }
  bearing = try reflect(@sun.bearing, mirror.facing)

  var length: Size = 0, last = mirror.at
  loop {
    invariant last == mirror.at.toward(bearing, max(length - 1, 0))
    invariant every distance in 0..length { gets_to(self, mirror.at, bearing, distance) }

    // By this length it has left town, where it's all buildings.
    decreases 2 * (mirror.at.x.abs() + mirror.at.y.abs()) + 1000 - length

    next = mirror.at.toward(bearing, length)
    proof geometry.line_is_unbroken(mirror.at, bearing, length)
    if mirror.at.corner_cut(bearing, length) is some(cut) and @is_blocked(cut.tile()) {
      return Beam { mirror, bearing, length, end: cut }
    }

    // Only an exact diagonal gets this far between two things, and it meets both at once.
    if @is_pinched(last.tile(), next.tile()) {
      return Beam { mirror, bearing, length, end: Dot { ..last, x: next.x } }
    }

    if @is_blocked(next.tile()) { return Beam { mirror, bearing, length, end: next } }
    last = next
    length += 1
  }
}

// The specs below don't call `is_blocked` or `is_pinched`, so that a slip in those fails the proof.

// A building stops light, and so does anyone at all, whatever they've seen or done.
spec fn is_solid(scene: Scene, tile: Tile) -> Bool {
  city.ground(tile) is :building(_)
    or scene.crowd.people.get(tile) is not none
    or any drummer in scene.drummers { drummer == tile }
}

// A drummer covers any panel that's on their own tile.
pub spec fn is_covered(scene: Scene, mirror: Mirror) -> Bool {
  any drummer in scene.drummers { drummer == mirror.at.tile() }
}

// Whether there's a way from one tile to the next that only crosses edges, and not a corner.
spec fn has_way_round(scene: Scene, from: Tile, to: Tile) -> Bool {
  from.x == to.x
    or from.y == to.y
    or not is_solid(scene, Tile { ..from, x: to.x })
    or not is_solid(scene, Tile { ..from, y: to.y })
}

// The tiles that a line goes from and to, in the step that takes it this far.
spec fn stride(start: Dot, bearing: Bearing, distance: Size) -> (Tile, Tile) {
  (start.toward(bearing, max(distance - 1, 0)).tile(), start.toward(bearing, distance).tile())
}

// The solid tile, if any, whose corner a line cuts in the step that takes it this far.
spec fn corner_hit(scene: Scene, start: Dot, bearing: Bearing, distance: Size) -> Tile? {
  if start.corner_cut(bearing, distance) is some(cut) and is_solid(scene, cut.tile()) {
    cut.tile()
  } else {
    none
  }
}

spec fn gets_to(scene: Scene, start: Dot, bearing: Bearing, distance: Size) -> Bool {
  (from, to) = stride(start, bearing, distance)
  corner_hit(scene, start, bearing, distance) is none
    and has_way_round(scene, from, to)
    and not is_solid(scene, to)
}

// The beam lights what's in the way of its last step, and nothing that's behind or beside that.
spec fn lights_obstacle(scene: Scene, beam: Beam) -> Bool {
  (from, to) = stride(beam.mirror.at, beam.bearing, beam.length)
  target = beam.end.tile()
  is_solid(scene, target)
    and if corner_hit(scene, beam.mirror.at, beam.bearing, beam.length) is some(corner) {
      target == corner
    } else if has_way_round(scene, from, to) {
      target == to
    } else {
      target == Tile { ..from, x: to.x } or target == Tile { ..from, y: to.y }
    }
}

// The beam comes from a sunlit panel that's clear of the band, follows from the sun and that
// panel's angle, and stops at the first thing that it hits.
pub spec fn is_true_beam(scene: Scene, beam: Beam) -> Bool {
  not city.is_in_shadow(scene.sun, beam.mirror.at.tile())
    and not is_covered(scene, beam.mirror)
    and reflect(scene.sun.bearing, beam.mirror.facing) == some(beam.bearing)
    and lights_obstacle(scene, beam)
    and every distance in 0..beam.length { gets_to(scene, beam.mirror.at, beam.bearing, distance) }
}
