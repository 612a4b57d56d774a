// The rows above and below the street: the score, the band, the ribbons, and the keys.
import extra/tui { Frame, Run, Style }
import ./awards
import ./band
import ./city
import ./contest { Change, all_ribbons }
import ./costume { Part }
import ./lettering { badge, centered, clear, ink, write }
import ./palette
import ./parade { Parade }
import ./route { Block }

pub fn draw_status(edit frame: Frame, parade: Parade) {
  block = parade.block()
  groove = parade.band.groove()
  clear(edit frame)
  write(edit frame, 1, 0, [
    ink("{Int(block) + 1}/{Block.all.size} ", palette.faint),
    ink(block.title.pad_end(13)),
    ink("Applause ", palette.faint),
    ink("{parade.crowd.applause()}".pad_end(5), palette.gold),
    ink("Cheer ", palette.faint),
    ink("+{parade.cheer_worth(parade.beams().size)}  ", palette.delight),
    ink("Groove ", palette.faint),
    ink("♪".repeat(groove), palette.groove),
    ink("·".repeat(band.full_groove - groove) + "  ", palette.faint),
    advice(parade),
  ])
}

// Says why the march is slow or the cape is dark, if it is.
fn advice(parade: Parade) -> Run {
  dazzled = parade.band.dazzled_count()
  if dazzled > 0 {
    return ink("{dazzled.with_noun("drummer", "drummers")} dazzled!", palette.pain)
  }

  beams = parade.beams().size
  if beams > 0 {
    return ink("{"◆".repeat(beams)} {beams.with_noun("beam", "beams")}", palette.gold)
  }

  is_shaded = parade.mirrors().all(mirror => city.is_in_shadow(parade.sun, mirror.at.tile()))
  ink(if is_shaded { "In shadow" } else { "Spin cape to the sun" })
}

// How many ticks a ribbon that's won or lost is announced for.
const news_ticks = 40

// Shows her total and this block's ribbons. When they change, the whole row lights up.
pub fn draw_ribbons(edit frame: Frame, parade: Parade) {
  (headline, style) = if parade.contest.news is some(news) and news.age < news_ticks {
    announcement(news.change)
  } else {
    ("", ink("").style)
  }

  held = parade.contest.card(parade.block()).ribbons
  total = "{parade.contest.total()}/{all_ribbons}"
  var runs: List<Run> = [
    Run { text: " Ribbons {total.pad_end(6)}", style },
    if parade.is_in_settled_block() {
      ink(" Settled ", palette.pain)
    } else {
      ink(" Here ", palette.faint)
    },
  ]
  for part in Part.all {
    (glyph, color) = awards.ribbon_look(part, held)
    runs.push(badge("{glyph} {part.title}", color, is_lit: held.has(part)))
  }

  runs.extend([ink(" "), Run { text: " {headline}".pad_end(frame.columns), style }])
  write(edit frame, 0, 0, runs)
}

fn announcement(change: Change) -> (Text, Style) {
  match change {
    :won(parts) => {
      won = parts.list()
      (what, background) = if won is [part] {
        ("{part.title.upper_ascii()} RIBBON", palette.sequins(part))
      } else {
        ("{won.size} RIBBONS", palette.paper)
      }

      ("{what} WON!", Style { color: palette.night, background, bold: true })
    }
    :lost(parts) => (
      "{parts.list().size.with_noun("RIBBON", "RIBBONS")} TAKEN BACK!",
      Style { color: palette.paper, background: palette.alarm, bold: true },
    )
  }
}

pub fn draw_keys(edit frame: Frame, parade: Parade, way_out: Str) {
  pose = parade.pose
  arrows = if parade.block().heading is :east | :west { "↑↓" } else { "←→" }
  clear(edit frame)
  write(edit frame, 0, 0, [
    badge("a ↺", palette.paper, is_lit: pose.spin == :counterclockwise),
    badge("s hold", palette.paper, is_lit: pose.spin == :still),
    badge("d ↻", palette.paper, is_lit: pose.spin == :clockwise),
    ink("  "),
    badge("z left arm", palette.sequins(:left_arm), is_lit: pose.is_left_open),
    badge("x right arm", palette.sequins(:right_arm), is_lit: pose.is_right_open),
    ink("  {arrows} sidestep"),
    ink("  {way_out}", palette.faint),
  ])
}

// Fills a row with keys and what each does.
pub fn draw_menu(edit frame: Frame, heading: Str, keys: [(Str, Str)]) {
  clear(edit frame)
  var runs: List<Run> = [ink(heading)]
  for (key, action) in keys { runs.extend([ink("   {key} ", palette.gold), ink(action)]) }
  centered(edit frame, 0, runs)
}
