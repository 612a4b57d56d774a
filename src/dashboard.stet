// The rows above and below the street: the score, the band, the ribbons, and the keys.
import extra/tui { Color, Frame, Run, Style }
import ./band
import ./book { Score, no_score }
import ./city { Sun }
import ./contest { Change, Medal, Parts, all_ribbons }
import ./costume { Part }
import ./palette
import ./parade { Parade }
import ./records { Standing }
import ./route { Block }

pub fn ink(text: Str, color: Color = palette.paper) -> Run {
  Run { text, style: Style { color, background: palette.night } }
}

// Unlike `Frame.put_row`, this keeps the background of trailing spaces.
pub fn write(edit frame: Frame, column: Int, row: Int, runs: [Run]) {
  var at = column
  for run in runs {
    frame.put(at, row, run.text, run.style)
    at += run.text.char_count()
  }
}

pub fn centered(edit frame: Frame, row: Int, runs: [Run]) {
  write(edit frame, max(frame.columns - tui.row_width(runs), 0) / 2, row, runs)
}

pub fn clear(edit frame: Frame) {
  for row in 0..frame.rows { write(edit frame, 0, row, [ink(" ".repeat(frame.columns))]) }
}

pub fn draw_status(edit frame: Frame, parade: Parade) {
  block = parade.block()
  groove = parade.band.groove()
  clear(edit frame)
  write(edit frame, 1, 0, [
    ink("{Int(block) + 1}/{Block.all.size} ", palette.faint),
    ink(block.title.pad_end(13)),
    ink("Applause ", palette.faint),
    ink("{parade.crowd.applause()}".pad_end(5), palette.gold),
    ink("Cheer ", palette.faint),
    ink("+{parade.cheer_worth(parade.beams().size)}  ", palette.delight),
    ink("Groove ", palette.faint),
    ink("♪".repeat(groove), palette.groove),
    ink("·".repeat(band.full_groove - groove) + "  ", palette.faint),
    advice(parade),
  ])
}

// Says why the march is slow or the cape is dark, if it is.
fn advice(parade: Parade) -> Run {
  dazzled = parade.band.dazzled_count()
  if dazzled > 0 {
    return ink("{dazzled.with_noun("drummer", "drummers")} dazzled!", palette.pain)
  }

  beams = parade.beams().size
  if beams > 0 {
    return ink("{"◆".repeat(beams)} {beams.with_noun("beam", "beams")}", palette.gold)
  }

  is_shaded = parade.mirrors().all(mirror => city.is_in_shadow(parade.sun, mirror.at.tile()))
  ink(if is_shaded { "In shadow" } else { "Spin cape to the sun" })
}

// How many ticks a ribbon that's won or lost is announced for.
const news_ticks = 40

// Shows her total and this block's ribbons. When they change, the whole row lights up.
pub fn draw_ribbons(edit frame: Frame, parade: Parade) {
  (headline, style) = if parade.contest.news is some(news) and news.age < news_ticks {
    announcement(news.change)
  } else {
    ("", ink("").style)
  }

  held = parade.contest.card(parade.block()).ribbons
  total = "{parade.contest.total()}/{all_ribbons}"
  var runs: List<Run> = [
    Run { text: " Ribbons {total.pad_end(6)}", style },
    if parade.is_in_settled_block() {
      ink(" Settled ", palette.pain)
    } else {
      ink(" Here ", palette.faint)
    },
  ]
  for part in Part.all {
    (glyph, color) = ribbon_look(part, held)
    runs.push(choice("{glyph} {part.title}", color, is_on: held.has(part)))
  }

  runs.extend([ink(" "), Run { text: " {headline}".pad_end(frame.columns), style }])
  write(edit frame, 0, 0, runs)
}

fn announcement(change: Change) -> (Text, Style) {
  match change {
    :won(parts) => {
      won = parts.list()
      (what, background) = if won is [part] {
        ("{part.title.upper_ascii()} RIBBON", palette.sequins(part))
      } else {
        ("{won.size} RIBBONS", palette.paper)
      }

      ("{what} WON!", Style { color: palette.night, background, bold: true })
    }
    :lost(parts) => (
      "{parts.list().size.with_noun("RIBBON", "RIBBONS")} TAKEN BACK!",
      Style { color: palette.paper, background: palette.alarm, bold: true },
    )
  }
}

pub fn ribbon_look(part: Part, held: Parts) -> (Text, Color) {
  if held.has(part) { ("★", palette.sequins(part)) } else { ("☆", palette.faint) }
}

pub fn medal_badge(medal: Medal) -> Run {
  choice("{medal.name} medal", palette.metal(medal), is_on: true)
}

// The line about one sun's records, for the title and the map.
pub fn record_line(sun: Sun, standing: Standing) -> List<Run> {
  match standing {
    :kept(was, now) => both_records(sun, was, now)
    :not_saved(was) => [ink("Records weren't saved. ", palette.pain)] + both_records(sun, was, was)
    :unreadable => [
      ink("Records can't be kept: the file can't be read as a record book", palette.pain),
    ]
    :no_folder => [ink("Records can't be kept: the book's folder is missing", palette.pain)]
    :no_home => [
      ink("Records can't be kept: there's no home folder. Try --records FILE", palette.pain),
    ]
  }
}

fn both_records(sun: Sun, was: Score, now: Score) -> List<Run> {
  heading = if now == no_score { "No {sun.name} records yet: " } else { "The {sun.name} records: " }
  [ink(heading, palette.faint)]
    + record("{now.applause} applause", is_new: now.applause > was.applause)
    + [ink(" · ")]
    + record(now.ribbons.with_noun("ribbon", "ribbons"), is_new: now.ribbons > was.ribbons)
}

fn record(text: Str, is_new: Bool) -> List<Run> {
  if not is_new { return [ink(text)] }
  [ink("{text} "), choice("NEW RECORD", palette.delight, is_on: true)]
}

pub fn draw_keys(edit frame: Frame, parade: Parade, way_out: Str) {
  pose = parade.pose
  arrows = if parade.block().heading is :east | :west { "↑↓" } else { "←→" }
  clear(edit frame)
  write(edit frame, 0, 0, [
    choice("a ↺", palette.paper, is_on: pose.spin == :counterclockwise),
    choice("s hold", palette.paper, is_on: pose.spin == :still),
    choice("d ↻", palette.paper, is_on: pose.spin == :clockwise),
    ink("  "),
    choice("z left arm", palette.sequins(:left_arm), is_on: pose.is_left_open),
    choice("x right arm", palette.sequins(:right_arm), is_on: pose.is_right_open),
    ink("  {arrows} sidestep"),
    ink("  {way_out}", palette.faint),
  ])
}

// Fills a row with keys and what each does.
pub fn draw_menu(edit frame: Frame, heading: Str, keys: [(Str, Str)]) {
  clear(edit frame)
  var runs: List<Run> = [ink(heading)]
  for (key, action) in keys { runs.extend([ink("   {key} ", palette.gold), ink(action)]) }
  centered(edit frame, 0, runs)
}

pub fn choice(label: Str, color: Color, is_on: Bool) -> Run {
  Run { text: " {label} ", style: Style { color, background: palette.night, reverse: is_on } }
}
