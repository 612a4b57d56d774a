// Everyone who has come to watch one parade.
import random
import ./city { block_length, road_reach, sidewalk_reach }
import ./geometry { Tile }
import ./route { Block }
import ./spectator { Cheer, Spectator, keeps_cheer, reacts }

pub const spectators_per_block = 40

pub type Crowd { pub readonly people: Map<Tile, Spectator> }
  claim every method { keeps_cheers(old self, self) }

// Nobody comes or goes, and nobody who has cheered does so again.
pub spec fn keeps_cheers(was: Crowd, now: Crowd) -> Bool {
  now.people.size == was.people.size and every tile, before in was.people {
    now.people.get(tile) is some(after) and keeps_cheer(before, after)
  }
}

// Nobody has cheered, and everyone's eyes are rested.
pub spec fn is_fresh(crowd: Crowd) -> Bool {
  every _, person in crowd.people { person.cheer is none and person.eyes is :watching }
}

// The same people stand in the same places each time, so that a player can learn the route. Every
// block has as many, so that their applause can be compared.
pub fn Crowd.new() -> Crowd {
  claim is_fresh(result)

  var people = Map<Tile, Spectator>(), rng = random.new(1)
  for block in Block.all {
    free = standing_room(block).filter(tile => not people.has(tile))
    for tile in rng.sample(free, spectators_per_block) { people[tile] = Spectator.new(block) }
  }

  for (hidden, in_view) in moves_into_view {
    person = people.swap_remove(hidden) else panic("the draw puts someone there")
    people[in_view] = person
  }

  Crowd { people }
}

// The draw leaves a few people where no beam can reach them, under one sun or all three. Each moves
// to free standing room in the same block, where they hide nobody else. Finding such places takes
// millions of beams, so they're listed here, and src/parade.tests checks that everyone can be won.
const moves_into_view = [
  (Tile { x: 21, y: 71 }, Tile { x: 17, y: 69 }),
  (Tile { x: 19, y: 71 }, Tile { x: 15, y: 71 }),
  (Tile { x: 45, y: 57 }, Tile { x: 43, y: 59 }),
  (Tile { x: 53, y: 71 }, Tile { x: 55, y: 71 }),
  (Tile { x: 49, y: 57 }, Tile { x: 54, y: 58 }),
  (Tile { x: 57, y: 39 }, Tile { x: 69, y: 43 }),
  (Tile { x: 57, y: 49 }, Tile { x: 59, y: 53 }),
  (Tile { x: 57, y: 47 }, Tile { x: 69, y: 55 }),
  (Tile { x: 57, y: 41 }, Tile { x: 71, y: 53 }),
  (Tile { x: 53, y: 39 }, Tile { x: 49, y: 37 }),
  (Tile { x: 25, y: 23 }, Tile { x: 25, y: 21 }),
  (Tile { x: 39, y: 15 }, Tile { x: 38, y: 10 }),
  (Tile { x: 39, y: 21 }, Tile { x: 39, y: 23 }),
  (Tile { x: 39, y: 19 }, Tile { x: 37, y: 23 }),
  (Tile { x: 39, y: 17 }, Tile { x: 27, y: 17 }),
  (Tile { x: 51, y: 7 }, Tile { x: 57, y: 7 }),
  (Tile { x: 55, y: -7 }, Tile { x: 53, y: -5 }),
  (Tile { x: 89, y: 15 }, Tile { x: 91, y: 25 }),
  (Tile { x: 89, y: 23 }, Tile { x: 101, y: 25 }),
  (Tile { x: 103, y: 17 }, Tile { x: 103, y: 9 }),
  (Tile { x: 103, y: 19 }, Tile { x: 103, y: 27 }),
]

// Every other tile of a block's two sidewalks, which leaves room to wave.
fn standing_room(block: Block) -> List<Tile> {
  var tiles = List<Tile>()
  for along in road_reach + 1..block_length - road_reach {
    center = route.center_line(Int(block) * block_length + along)
    for across in -sidewalk_reach..=sidewalk_reach {
      tile = Tile {
        x: center.x - across * block.heading.dy,
        y: center.y + across * block.heading.dx,
      }

      if city.ground(tile) is :sidewalk and (tile.x + tile.y) % 2 == 0 { tiles.push(tile) }
    }
  }

  tiles
}

// Passes one tick, in which beams end on the `lit` tiles.
pub fn Crowd.watch(edit self, lit: [Tile], cheer: Cheer) {
  // Everyone reacts to the light on their own face.
  claim every tile, before in old @people {
    @people.get(tile) is some(after) and reacts(before, after, lit.has(tile), cheer)
  }

  // Nobody is flashed unless a beam ends on them, and a cheer only ever follows a flash.
  claim every tile, before in old @people {
    @people.get(tile) is some(after)
      and (lit.has(tile) or after.eyes is not :flashed(_))
      and (after.cheer == before.cheer or (before.eyes is :flashed(_) and not lit.has(tile)))
  }

  for tile, edit person in @people { person.watch(lit.has(tile), cheer) }
}

pub fn Crowd.applause(self) -> Int { @people.values().sum(person => person.applause()) }
