// Follows sunlight from a mirror to whatever stops it.
import ./city { Sun }
import ./costume { Mirror }
import ./crowd { Crowd }
import ./geometry { Bearing, Dot, Tile, reflect }

// All that decides where light can go.
pub data Scene { sun: Sun, crowd: read Crowd, drummers: List<Tile> }

// It leaves its mirror on `bearing`, crosses `length` dots, and lands on `end`. That's the next dot
// on its line, or one beside it if the beam is caught between two things.
pub data Beam { mirror: Mirror, bearing: Bearing, length: Size, end: Dot }

pub fn Beam.dot(self, distance: Int) -> Dot { @mirror.at.toward(@bearing, distance) }

// The tile that the beam hits, which is the only one that it lights.
pub fn Beam.target(self) -> Tile { @end.tile() }

pub fn Scene.is_blocked(self, tile: Tile) -> Bool {
  city.ground(tile) is :building(_) or @crowd.people.has(tile) or @drummers.has(tile)
}

// Whether a step goes diagonally between two things that stand corner to corner.
fn Scene.is_pinched(self, from: Tile, to: Tile) -> Bool {
  from.x != to.x
    and from.y != to.y
    and @is_blocked(Tile { x: to.x, y: from.y })
    and @is_blocked(Tile { x: from.x, y: to.y })
}

pub fn Scene.beam_from(self, mirror: Mirror) -> Beam? {
  // A panel throws a beam just when it's out of the shadows and turned toward the sun.
  claim (result is not none)
    == (not city.is_in_shadow(@sun, mirror.at.tile())
      and reflect(@sun.bearing, mirror.facing) is not none)

  claim if result is some(beam) { beam.mirror == mirror and is_true_beam(self, beam) }

  if city.is_in_shadow(@sun, mirror.at.tile()) { return none }
  bearing = try reflect(@sun.bearing, mirror.facing)

  var length: Size = 0, last = mirror.at
  loop {
    invariant last == mirror.at.toward(bearing, max(length - 1, 0))
    invariant every distance in 0..length { is_open(self, mirror.at, bearing, distance) }

    next = mirror.at.toward(bearing, length)
    if @is_pinched(last.tile(), next.tile()) {
      return Beam { mirror, bearing, length, end: mirror.at.corner_cut(bearing, last, next) }
    }

    if @is_blocked(next.tile()) { return Beam { mirror, bearing, length, end: next } }
    last = next
    length += 1
  }
}

// Light can go on to the dot that's this far along a line.
spec fn is_open(scene: Scene, start: Dot, bearing: Bearing, distance: Size) -> Bool {
  from = start.toward(bearing, max(distance - 1, 0)).tile()
  to = start.toward(bearing, distance).tile()
  not scene.is_blocked(to) and not scene.is_pinched(from, to)
}

// The beam comes from a sunlit panel, follows from the sun and that panel's angle, and stops at the
// first thing that it hits.
pub spec fn is_true_beam(scene: Scene, beam: Beam) -> Bool {
  not city.is_in_shadow(scene.sun, beam.mirror.at.tile())
    and reflect(scene.sun.bearing, beam.mirror.facing) == some(beam.bearing)
    and scene.is_blocked(beam.target())
    and not is_open(scene, beam.mirror.at, beam.bearing, beam.length)
    and every distance in 0..beam.length { is_open(scene, beam.mirror.at, beam.bearing, distance) }
}
