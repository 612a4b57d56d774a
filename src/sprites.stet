// What each person looks like, in the two columns of a tile.
import extra/tui { Color, Run, Style }
import ./band { Drummer }
import ./palette
import ./spectator { Spectator }

pub table Sprite | glyphs: Str | ink: Color    | fill: Color {
  dancer         | "()"        | palette.paper | palette.dancer
  watching       | "oo"        | palette.night | palette.paper
  flashed        | "OO"        | palette.night | palette.gold
  delighted      | "^^"        | palette.night | palette.delight
  squinting      | "><"        | palette.night | palette.pain
  sticks_up      | `\/`        | palette.paper | palette.uniform
  sticks_down    | "||"        | palette.paper | palette.uniform
  dazzled        | "@@"        | palette.paper | palette.alarm
}

pub fn Sprite.run(self) -> Run {
  Run { text: @glyphs, style: Style { color: @ink, background: @fill, bold: true } }
}

// A judge has a face like anyone's, with a side of their booth on each side of it.
pub data Booth { left: Str, right: Str, style: Style }

// Only the judge of the block that she's in has the bright one.
pub const bright_booth = Booth {
  left: "[",
  right: "]",
  style: Style { color: palette.paper, background: palette.judge, bold: true },
}

pub const quiet_booth = Booth {
  left: "(",
  right: ")",
  style: Style { color: palette.faint, background: palette.other_judge },
}

pub fn of_spectator(person: Spectator) -> Sprite {
  match person.eyes {
    :squinting(_) => :squinting
    _ if person.cheer is not none => :delighted
    :flashed(_) => :flashed
    :watching => :watching
  }
}

pub fn of_drummer(drummer: Drummer, step: Int) -> Sprite {
  if drummer.is_dazzled() {
    :dazzled
  } else if (step + drummer.post.lane) % 2 == 0 {
    :sticks_up
  } else {
    :sticks_down
  }
}
