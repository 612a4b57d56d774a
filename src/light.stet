// Follows sunlight from a mirror to whatever stops it.
import ./city { Sun }
import ./costume { Mirror }
import ./crowd { Crowd }
import ./geometry { Bearing, Dot, Tile, reflect }

// All that decides where light can go.
pub data Scene { sun: Sun, crowd: read Crowd, drummers: List<Tile> }

// It leaves its mirror on `bearing`, and hits something `length` dots away.
pub data Beam { mirror: Mirror, bearing: Bearing, length: Size }

pub fn Beam.dot(self, distance: Int) -> Dot { @mirror.at.toward(@bearing, distance) }

// The tile that the beam hits, which is the only one that it lights.
pub fn Beam.target(self) -> Tile { @dot(@length).tile() }

pub fn Scene.is_blocked(self, tile: Tile) -> Bool {
  city.ground(tile) is :building(_) or @crowd.people.has(tile) or @drummers.has(tile)
}

pub fn Scene.beam_from(self, mirror: Mirror) -> Beam? {
  // A panel throws a beam just when it's out of the shadows and turned toward the sun.
  claim (result is not none)
    == (not city.is_in_shadow(@sun, mirror.at.tile())
      and reflect(@sun.bearing, mirror.facing) is not none)

  claim if result is some(beam) { beam.mirror == mirror and is_true_beam(self, beam) }

  if city.is_in_shadow(@sun, mirror.at.tile()) { return none }
  bearing = try reflect(@sun.bearing, mirror.facing)

  var length: Size = 0
  while not @is_blocked(mirror.at.toward(bearing, length).tile()) {
    invariant every distance in 0..length {
      not @is_blocked(mirror.at.toward(bearing, distance).tile())
    }

    length += 1
  }

  Beam { mirror, bearing, length }
}

// The beam comes from a sunlit panel, follows from the sun and that panel's angle, and stops at the
// first thing that it hits.
pub spec fn is_true_beam(scene: Scene, beam: Beam) -> Bool {
  not city.is_in_shadow(scene.sun, beam.mirror.at.tile())
    and reflect(scene.sun.bearing, beam.mirror.facing) == some(beam.bearing)
    and scene.is_blocked(beam.target())
    and every distance in 0..beam.length { not scene.is_blocked(beam.dot(distance).tile()) }
}
