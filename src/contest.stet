// The judges, and the ribbons that they give and take back in one parade.
import ./costume { Part }
import ./crowd { Crowd }
import ./geometry { Tile }
import ./light { Beam }
import ./route { Block }

// A judge is one of the crowd, who takes the light like anyone else.
pub table judge_of(block: Block) -> Tile {
  :station => Tile { x: 17, y: 69 }
  :market  => Tile { x: 53, y: 59 }
  :chapel  => Tile { x: 69, y: 47 }
  :bakers  => Tile { x: 45, y: 37 }
  :linden  => Tile { x: 27, y: 17 }
  :grand   => Tile { x: 49, y: -5 }
  :opera   => Tile { x: 79, y: 5 }
  :harbor  => Tile { x: 101, y: 23 }
  :pier    => Tile { x: 91, y: 49 }
}

// A set of the costume's parts.
pub data Parts { cape: Bool = false, left_arm: Bool = false, right_arm: Bool = false }

fn parts_where(is_in: fn(Part) -> Bool) -> Parts {
  Parts { cape: is_in(:cape), left_arm: is_in(:left_arm), right_arm: is_in(:right_arm) }
}

pub fn Parts.has(self, part: Part) -> Bool {
  match part {
    :cape => @cape
    :left_arm => @left_arm
    :right_arm => @right_arm
  }
}

pub fn Parts.list(self) -> List<Part> { Part.all.filter(part => @has(part)) }

fn Parts.union(self, other: Parts) -> Parts { parts_where(part => @has(part) or other.has(part)) }

// One judge's scorecard. `flash` has the parts whose beams have touched their face in the flash
// that's on it now, and `ribbons` has those that the dancer holds.
pub data Card { flash: Parts = Parts {}, ribbons: Parts = Parts {} }

pub type Contest { cards: List<Card> }
  claim @cards.size == Block.all.size

pub fn Contest.new() -> Contest { Contest { cards: List.filled(Block.all.size, Card {}) } }

pub fn Contest.card(self, block: Block) -> Card { @cards[Int(block)] }

pub fn Contest.total(self) -> Int { @cards.sum(card => card.ribbons.list().size) }

// Passes one tick, in which the dancer is in block `here`. The crowd has already seen these beams.
pub fn Contest.watch(edit self, beams: [Beam], crowd: Crowd, here: Block, is_band_dazzled: Bool) {
  card = @card(here)
  if is_band_dazzled {
    @cards[Int(here)].ribbons = Parts {}
  } else if parts_on(judge_of(here), beams) == Parts {} {
    @cards[Int(here)].ribbons = card.ribbons.union(card.flash)
  }

  // Every judge keeps track, since a flash can begin before she enters their block.
  for block in Block.all {
    face = judge_of(block)
    edit flash = @cards[Int(block)].flash
    is_flashed = crowd.people[face].eyes is :flashed(_)
    flash = if is_flashed { flash.union(parts_on(face, beams)) } else { Parts {} }
  }
}

fn parts_on(face: Tile, beams: [Beam]) -> Parts {
  parts_where(part => beams.any(beam => beam.mirror.part == part and beam.target() == face))
}
