// Writes text on the game's dark background.
import extra/tui { Color, Frame, Run, Style }
import ./palette

pub fn ink(text: Str, color: Color = palette.paper) -> Run {
  Run { text, style: Style { color, background: palette.night } }
}

// A label with a space on each side. When it's lit, the color fills it.
pub fn badge(label: Str, color: Color, is_lit: Bool = true) -> Run {
  Run { text: " {label} ", style: Style { color, background: palette.night, reverse: is_lit } }
}

// Unlike `Frame.put_row`, this keeps the background of trailing spaces.
pub fn write(edit frame: Frame, column: Int, row: Int, runs: [Run]) {
  var at = column
  for run in runs {
    frame.put(at, row, run.text, run.style)
    at += run.text.char_count()
  }
}

pub fn centered(edit frame: Frame, row: Int, runs: [Run]) {
  write(edit frame, max(frame.columns - tui.row_width(runs), 0) / 2, row, runs)
}

pub fn clear(edit frame: Frame) {
  for row in 0..frame.rows { write(edit frame, 0, row, [ink(" ".repeat(frame.columns))]) }
}
