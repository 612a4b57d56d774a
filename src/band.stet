// The drummers who march behind the dancer.
import ./geometry { Tile }
import ./route { Lane }

// A drummer stays dazzled for this many ticks after the last touch of light.
pub const dazzle_ticks = 50

// The second rank looks through the gaps in the first.
pub table Post | steps_behind: Int | lane: Lane {
  front_left   | 6                 | -2
  front_middle | 6                 | 0
  front_right  | 6                 | 2
  back_left    | 8                 | -1
  back_right   | 8                 | 1
}

// `dazzled_for` is how many ticks it will take to see again.
pub data Drummer { post: Post, dazzled_for: Size = 0 }

pub fn Drummer.is_dazzled(self) -> Bool { @dazzled_for > 0 }

// Where the drummer stands when the dancer is at `step`.
pub fn Drummer.tile(self, step: Int) -> Tile { route.place(step - @post.steps_behind, @post.lane) }

pub const full_groove = 7
const ticks_per_groove = 30

// `ticks_to_full_groove` only runs down while every drummer can see.
pub type Band { pub readonly drummers: List<Drummer>, ticks_to_full_groove: Size = 0 }
  claim @drummers.size == 5

pub fn Band.new() -> Band { Band { drummers: Post.all.map(post => Drummer { post }) } }

pub fn Band.tiles(self, step: Int) -> List<Tile> { @drummers.map(drummer => drummer.tile(step)) }

pub fn Band.dazzled_count(self) -> Size { @drummers.count(drummer => drummer.is_dazzled()) }

// It drops to 1 while any drummer is dazzled, and then climbs back.
pub fn Band.groove(self) -> Int {
  full_groove - @ticks_to_full_groove.ceil_div(ticks_per_groove)
}

// Passes one tick, in which beams end on the `lit` tiles.
pub fn Band.watch(edit self, lit: [Tile], step: Int) {
  // Any light in a drummer's eyes dazzles, and otherwise the dazzle wears off.
  claim every index, was in old @drummers {
    @drummers[index].post == was.post
      and @drummers[index].dazzled_for
        == if lit.has(was.tile(step)) { dazzle_ticks } else { max(was.dazzled_for - 1, 0) }
  }

  // This one fails if a dazzle is set to last no time at all.
  claim every index, was in old @drummers {
    not lit.has(was.tile(step)) or @drummers[index].dazzled_for > 0
  }

  for edit drummer in @drummers {
    if lit.has(drummer.tile(step)) {
      drummer.dazzled_for = dazzle_ticks
    } else if drummer.is_dazzled() {
      drummer.dazzled_for -= 1
    }
  }

  if @dazzled_count() > 0 {
    @ticks_to_full_groove = (full_groove - 1) * ticks_per_groove
  } else if @ticks_to_full_groove > 0 {
    @ticks_to_full_groove -= 1
  }
}
