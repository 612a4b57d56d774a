// How one person on the sidewalk takes the light.
import ./route { Block }

// Light that lasts this many ticks is a glare, and anything shorter is a flash. It's less than one
// step of the march, so a beam has to be swept.
pub const glare_ticks = 6

// A squint ends after this many ticks with no light at all.
pub const squint_ticks = 50

// `flashed` counts the ticks of light so far, and `squinting` the ticks of rest that are still
// needed.
pub type Eyes = watching | flashed(Size) | squinting(Size)

pub data Cheer { applause: Size, tick: Size }

pub type Spectator {
  pub readonly block: Block,
  pub readonly eyes: Eyes = :watching,
  pub readonly cheer: Cheer? = none,
}
  // A cheer is never repeated, changed, or moved to another block.
  claim every method { keeps_cheer(old self, self) }

pub spec fn keeps_cheer(was: Spectator, now: Spectator) -> Bool {
  now.block == was.block and (was.cheer is none or now.cheer == was.cheer)
}

// All that one tick does to one person. The crowd and the parade claim it of everyone.
pub spec fn reacts(was: Spectator, now: Spectator, is_lit: Bool, cheer: Cheer) -> Bool {
  is_won_over = was.cheer is none and was.eyes is :flashed(_) and not is_lit
  eyes_follow = match (was.eyes, is_lit) {
    (:watching, true) => now.eyes == :flashed(1)
    (:flashed(lit), true) if lit + 1 < glare_ticks => now.eyes is :flashed(next) and next == lit + 1
    (_, true) => now.eyes == :squinting(squint_ticks)
    (:squinting(rest), false) if rest > 1 => now.eyes is :squinting(next) and next == rest - 1
    (_, false) => now.eyes == :watching
  }

  eyes_follow and now.cheer == if is_won_over { some(cheer) } else { was.cheer }
}

pub fn Spectator.new(block: Block) -> Spectator {
  claim result.block == block and result.cheer is none and result.eyes is :watching

  Spectator { block }
}

pub fn Spectator.applause(self) -> Size { @cheer?.applause else 0 }

// Passes one tick. `cheer` is the one to give, if a flash has just passed.
pub fn Spectator.watch(edit self, is_lit: Bool, cheer: Cheer) {
  claim reacts(old self, self, is_lit, cheer)

  // The first flash to pass gets a cheer, and nothing else does.
  claim if old @cheer is none {
    @cheer == if old @eyes is :flashed(_) and not is_lit { some(cheer) } else { none }
  }

  // Only light starts a flash, and no flash lasts as long as a glare.
  claim if @eyes is :flashed(ticks) {
    is_lit and ticks < glare_ticks and (old @eyes is :watching or old @eyes == :flashed(ticks - 1))
  }

  // Light on rested eyes is a flash at first, and a squint once it has lasted as long as a glare.
  claim if is_lit and old @eyes is :watching { @eyes == :flashed(1) }
  claim if is_lit and old @eyes is :flashed(ticks) {
    (@eyes is :squinting(_)) == (ticks + 1 >= glare_ticks) and @eyes is not :watching
  }

  // Nobody stops squinting with light still in their eyes.
  claim if is_lit and old @eyes is :squinting(_) { @eyes is :squinting(_) }

  if @eyes is :flashed(_) and not is_lit and @cheer is none { @cheer = cheer }
  @eyes = if is_lit { after_light(@eyes) } else { after_rest(@eyes) }
}

fn after_light(eyes: Eyes) -> Eyes {
  match eyes {
    :watching => :flashed(1)
    :flashed(ticks) if ticks + 1 < glare_ticks => :flashed(ticks + 1)
    :flashed(_) | :squinting(_) => :squinting(squint_ticks)
  }
}

fn after_rest(eyes: Eyes) -> Eyes {
  if eyes is :squinting(ticks) and ticks > 1 { :squinting(ticks - 1) } else { :watching }
}
