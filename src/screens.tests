// Helpers for reading what's been drawn.
import extra/tui { Frame }

// Makes each run of spaces a single one, and drops those at the ends.
pub fn squeezed(text: Str) -> Text { text.words().list().join(" ") }

// The column and row at which this text first appears.
pub fn place_of(frame: Frame, text: Str) -> (Int, Int) {
  for row, line in frame.text().lines() {
    if line.cut_text(text) is (before, some(_)) { return (before.char_count(), row) }
  }

  panic("{text} isn't drawn")
}

// The pieces of a row that are drawn in reverse.
pub fn marked_in(frame: Frame, row: Int) -> List<Text> {
  frame.runs()[row].filter(run => run.style.reverse).map(run => run.text)
}

pub fn has_beam(screen: Str) -> Bool {
  screen.char_list().any(char => char is '\u{2801}'..='\u{28ff}')
}
