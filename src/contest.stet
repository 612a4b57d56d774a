// The judges, and the ribbons that they give and take back in one parade.
import ./costume { Part }
import ./crowd { Crowd }
import ./geometry { Tile }
import ./light { Beam }
import ./route { Block }

// A judge is one of the crowd, who takes the light like anyone else.
pub table judge_of(block: Block) -> Tile {
  :station => Tile { x: 17, y: 69 }
  :market  => Tile { x: 53, y: 59 }
  :chapel  => Tile { x: 69, y: 47 }
  :bakers  => Tile { x: 45, y: 37 }
  :linden  => Tile { x: 27, y: 17 }
  :grand   => Tile { x: 49, y: -5 }
  :opera   => Tile { x: 79, y: 5 }
  :harbor  => Tile { x: 101, y: 23 }
  :pier    => Tile { x: 91, y: 49 }
}

pub const all_ribbons = Block.all.size * Part.all.size

pub type Ribbons = Int where 0 <= it <= all_ribbons

// A medal takes at least this many ribbons.
pub table Medal | least: Int {
  bronze        | 12
  silver        | 18
  gold          | 24
}

pub fn medal_for(ribbons: Int) -> Medal? { Medal.all.last_where(medal => ribbons >= medal.least) }

// A set of the costume's parts.
pub data Parts { cape: Bool = false, left_arm: Bool = false, right_arm: Bool = false }

fn parts_where(is_in: fn(Part) -> Bool) -> Parts {
  Parts { cape: is_in(:cape), left_arm: is_in(:left_arm), right_arm: is_in(:right_arm) }
}

pub fn Parts.has(self, part: Part) -> Bool {
  match part {
    :cape => @cape
    :left_arm => @left_arm
    :right_arm => @right_arm
  }
}

pub fn Parts.list(self) -> List<Part> { Part.all.filter(part => @has(part)) }

fn Parts.is_empty(self) -> Bool { self == Parts {} }

fn Parts.union(self, other: Parts) -> Parts { parts_where(part => @has(part) or other.has(part)) }

// One judge's scorecard. `flash` has the parts whose beams have touched their face in the flash
// that's on it now, and `ribbons` has those that the dancer holds.
pub data Card { flash: Parts = Parts {}, ribbons: Parts = Parts {} }

pub type Change = won(Parts) | lost(Parts)

// The latest change to her ribbons, and how many ticks ago it was.
pub data News { change: Change, age: Size = 0 }

pub type Contest { cards: List<Card>, pub readonly news: News? = none }
  claim @cards.size == Block.all.size

pub fn Contest.new() -> Contest {
  claim is_blank(result)

  Contest { cards: List.filled(Block.all.size, Card {}) }
}

// She holds no ribbon, and no flash is under way.
pub spec fn is_blank(contest: Contest) -> Bool {
  every block: Block { contest.card(block) == Card {} }
}

pub fn Contest.card(self, block: Block) -> Card { @cards[Int(block)] }

pub fn Contest.total(self) -> Ribbons { @cards.sum(card => card.ribbons.list().size) }

// What a tick means for her ribbons: she may win one block's, loses one block's, or keeps just what
// she has.
pub type Ruling = may_win(Block) | loses(Block) | keeps

// Passes one tick. The crowd has already seen these beams.
pub fn Contest.watch(edit self, beams: [Beam], crowd: Crowd, ruling: Ruling) {
  claim every block: Block {
    is_judged((old self).card(block), @card(block), block, beams, crowd, ruling)
  }

  if edit @news is some(news) { news.age += 1 }
  match ruling {
    :may_win(block) => @award(block, beams)
    :loses(block) => @take_back(block)
    :keeps => {}
  }

  // Every judge keeps track, since a flash can begin before she enters their block.
  for block in Block.all {
    face = judge_of(block)
    edit flash = @cards[Int(block)].flash
    is_flashed = crowd.people[face].eyes is :flashed(_)
    flash = if is_flashed { flash.union(parts_on(face, beams)) } else { Parts {} }
  }
}

// Gives her the ribbons of a flash that has just passed from this block's judge, if one has.
fn Contest.award(edit self, block: Block, beams: [Beam]) {
  if not parts_on(judge_of(block), beams).is_empty() { return }
  card = @card(block)
  won = parts_where(part => card.flash.has(part) and not card.ribbons.has(part))
  @cards[Int(block)].ribbons = card.ribbons.union(won)
  if not won.is_empty() { @news = News { change: :won(won) } }
}

fn Contest.take_back(edit self, block: Block) {
  lost = @card(block).ribbons
  @cards[Int(block)].ribbons = Parts {}
  if not lost.is_empty() { @news = News { change: :lost(lost) } }
}

fn parts_on(face: Tile, beams: [Beam]) -> Parts {
  parts_where(part => beams.any(beam => beam.mirror.part == part and beam.target() == face))
}

// All that one tick does to one judge's card. The parade claims it of every judge.
pub spec fn is_judged(
  was: Card,
  now: Card,
  block: Block,
  beams: [Beam],
  crowd: Crowd,
  ruling: Ruling,
) -> Bool {
  face = judge_of(block)
  is_lit = any beam in beams { beam.end.tile() == face }
  is_flashed = crowd.people.get(face) is some(judge) and judge.eyes is :flashed(_)
  every part: Part {
    is_touched = any beam in beams { beam.mirror.part == part and beam.end.tile() == face }
    has_passed = was.flash.has(part) and not is_lit
    is_won = ruling == :may_win(block) and has_passed
    now.flash.has(part) == (is_flashed and (was.flash.has(part) or is_touched))
      and now.ribbons.has(part) == (ruling != :loses(block) and (was.ribbons.has(part) or is_won))
  }
}
