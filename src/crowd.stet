// Everyone who has come to watch one parade.
import random
import ./city { block_length, road_reach, sidewalk_reach }
import ./geometry { Tile }
import ./route { Block }
import ./spectator { Cheer, Spectator, keeps_cheer, reacts }

pub const spectators_per_block = 40

pub type Crowd { pub readonly people: Map<Tile, Spectator> }
  claim every method { keeps_cheers(old self, self) }

// Nobody comes or goes, and nobody who has cheered does so again.
pub spec fn keeps_cheers(was: Crowd, now: Crowd) -> Bool {
  now.people.size == was.people.size and every tile, before in was.people {
    now.people.get(tile) is some(after) and keeps_cheer(before, after)
  }
}

// Nobody has cheered, and everyone's eyes are rested.
pub spec fn is_fresh(crowd: Crowd) -> Bool {
  every _, person in crowd.people { person.cheer is none and person.eyes is :watching }
}

// The same people stand in the same places each time, so that a player can learn the route. Every
// block has as many, so that their applause can be compared.
pub fn Crowd.new() -> Crowd {
  claim is_fresh(result)

  var people = Map<Tile, Spectator>(), rng = random.new(1)
  for block in Block.all {
    free = standing_room(block).filter(tile => not people.has(tile))
    for tile in rng.sample(free, spectators_per_block) { people[tile] = Spectator.new(block) }
  }

  Crowd { people }
}

// Every other tile of a block's two sidewalks, which leaves room to wave.
fn standing_room(block: Block) -> List<Tile> {
  var tiles = List<Tile>()
  for along in road_reach + 1..block_length - road_reach {
    center = route.center_line(Int(block) * block_length + along)
    for across in -sidewalk_reach..=sidewalk_reach {
      tile = Tile {
        x: center.x - across * block.heading.dy,
        y: center.y + across * block.heading.dx,
      }

      if city.ground(tile) is :sidewalk and (tile.x + tile.y) % 2 == 0 { tiles.push(tile) }
    }
  }

  tiles
}

// Passes one tick, in which beams end on the `lit` tiles.
pub fn Crowd.watch(edit self, lit: [Tile], cheer: Cheer) {
  // Everyone reacts to the light on their own face.
  claim every tile, before in old @people {
    @people.get(tile) is some(after) and reacts(before, after, lit.has(tile), cheer)
  }

  // Nobody is flashed unless a beam ends on them, and a cheer only ever follows a flash.
  claim every tile, before in old @people {
    @people.get(tile) is some(after)
      and (lit.has(tile) or after.eyes is not :flashed(_))
      and (after.cheer == before.cheer or (before.eyes is :flashed(_) and not lit.has(tile)))
  }

  for tile, edit person in @people { person.watch(lit.has(tile), cheer) }
}

pub fn Crowd.applause(self) -> Int { @people.values().sum(person => person.applause()) }
