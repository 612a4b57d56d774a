// The rows above and below the street: the score, the band, and the keys.
import extra/tui { Color, Frame, Run, Style }
import ./band
import ./city
import ./palette
import ./parade { Parade }
import ./route { Block }

pub fn ink(text: Str, color: Color = palette.paper) -> Run {
  Run { text, style: Style { color, background: palette.night } }
}

// Unlike `Frame.put_row`, this keeps the background of trailing spaces.
pub fn write(edit frame: Frame, column: Int, row: Int, runs: [Run]) {
  var at = column
  for run in runs {
    frame.put(at, row, run.text, run.style)
    at += run.text.char_count()
  }
}

pub fn centered(edit frame: Frame, row: Int, runs: [Run]) {
  write(edit frame, max(frame.columns - tui.row_width(runs), 0) / 2, row, runs)
}

pub fn clear(edit frame: Frame) {
  for row in 0..frame.rows { write(edit frame, 0, row, [ink(" ".repeat(frame.columns))]) }
}

pub fn draw_status(edit frame: Frame, parade: Parade) {
  block = parade.block()
  groove = parade.band.groove()
  clear(edit frame)
  write(edit frame, 1, 0, [
    ink("{Int(block) + 1}/{Block.all.size} ", palette.faint),
    ink(block.title.pad_end(13)),
    ink("Applause ", palette.faint),
    ink("{parade.crowd.applause()}".pad_end(5), palette.gold),
    ink("Cheer ", palette.faint),
    ink("+{parade.cheer_worth(parade.beams().size)}  ", palette.delight),
    ink("Groove ", palette.faint),
    ink("♪".repeat(groove), palette.groove),
    ink("·".repeat(band.full_groove - groove) + "  ", palette.faint),
    advice(parade),
  ])
}

// Says why the march is slow or the cape is dark, if it is.
fn advice(parade: Parade) -> Run {
  dazzled = parade.band.dazzled_count()
  if dazzled > 0 {
    return ink("{dazzled.with_noun("drummer", "drummers")} dazzled!", palette.pain)
  }

  beams = parade.beams().size
  if beams > 0 {
    return ink("{"◆".repeat(beams)} {beams.with_noun("beam", "beams")}", palette.gold)
  }

  is_shaded = parade.mirrors().all(mirror => city.is_in_shadow(parade.sun, mirror.at.tile()))
  ink(if is_shaded { "In shadow" } else { "Spin cape to the sun" })
}

pub fn draw_keys(edit frame: Frame, parade: Parade, way_out: Str) {
  pose = parade.pose
  arrows = if parade.block().heading is :east | :west { "↑↓" } else { "←→" }
  clear(edit frame)
  write(edit frame, 0, 0, [
    choice("a ↺", palette.paper, is_on: pose.spin == :counterclockwise),
    choice("s hold", palette.paper, is_on: pose.spin == :still),
    choice("d ↻", palette.paper, is_on: pose.spin == :clockwise),
    ink("  "),
    choice("z left arm", palette.sequins(:left_arm), is_on: pose.is_left_open),
    choice("x right arm", palette.sequins(:right_arm), is_on: pose.is_right_open),
    ink("  {arrows} sidestep"),
    ink("  {way_out}", palette.faint),
  ])
}

// Fills a row with keys and what each does.
pub fn draw_menu(edit frame: Frame, heading: Str, keys: [(Str, Str)]) {
  clear(edit frame)
  var runs: List<Run> = [ink(heading)]
  for (key, action) in keys { runs.extend([ink("   {key} ", palette.gold), ink(action)]) }
  centered(edit frame, 0, runs)
}

pub fn choice(label: Str, color: Color, is_on: Bool) -> Run {
  Run { text: " {label} ", style: Style { color, background: palette.night, reverse: is_on } }
}
