import ./book { no_score }
import ./city { Sun }
import ./costume { Pose }
import ./screens { place_of, squeezed }

const no_records: Standing = :kept(no_score, no_score)

// She rocks back and forth, so some blocks go well and others badly.
fn rocked_parade(sun: Sun, is_open: Bool) -> Parade {
  var parade = Parade.new(sun)
  parade.pose = Pose { ..parade.pose, is_left_open: is_open, is_right_open: is_open }
  while not parade.is_over() {
    parade.pose.spin = if parade.ticks / 20 % 2 == 0 { :counterclockwise } else { :clockwise }
    parade.tick()
  }

  parade
}

table shade_for(applause: Int) -> Char {
  0..=34   => '░'
  35..=79  => '▒'
  80..=169 => '▓'
  else     => '█'
}

const moves = Map.of_pairs([('↑', (0, -1)), ('→', (1, 0)), ('↓', (0, 1)), ('←', (-1, 0))])

// An arrow on the map, and the shading that leads on from it, with each cell's column and row.
data Stretch { arrow: Char, shades: Set<Char> = Set(), cells: List<(Int, Int)> = [] }

// Follows the arrows from the start to the finish line, as a player would.
fn read_route(frame: Frame) -> List<Stretch> {
  lines = frame.text().lines()
  label = place_of(frame, "start")
  var column = label.0, row = label.1 + 1
  var stretches = List<Stretch>(), move = (0, 0)
  loop {
    glyph = lines[row].char_list()[column]
    if glyph == '▀' { return stretches }
    if moves.get(glyph) is some(turn) {
      move = turn
      stretches.push(Stretch { arrow: glyph })
    } else if glyph != ' ' {
      edit stretch = stretches[stretches.size - 1]
      stretch.shades.add(glyph)
      stretch.cells.push((column, row))
    }

    column += move.0
    row += move.1
  }
}

test "each block on the route is shaded by its own applause, and the totals miss no cheer" {
  var shades_seen = Set<Char>()
  for sun in Sun.all {
    for is_open in [false, true] {
      parade = rocked_parade(sun, is_open)
      fans = parade.crowd.people.values().filter(person => person.cheer is not none)
      shades = Block.all.map(block => {
        shade_for(fans.filter(fan => fan.block == block).sum(fan => fan.applause()))
      })

      shades_seen.extend(shades)
      for size in [(80, 23), (121, 37), (255, 90)] {
        var frame = Frame.new(size)
        draw(edit frame, parade, no_records)
        stretches = read_route(frame)
        expect stretches.map(stretch => stretch.arrow) == "→→↑←↑→→↓↓".char_list()
        expect stretches.map(stretch => stretch.shades) == shades.map(shade => Set.of([shade]))
        expect frame.text()
          .contains(" {fans.sum(fan => fan.applause())} applause · {fans.size} of 360 cheered")
      }
    }
  }

  expect shades_seen.size == 4
}

test "each block's name has a pointer that touches its own stretch of the route" {
  var frame = Frame.new(each((80, 23), (121, 37), (255, 90)))
  draw(edit frame, rocked_parade(:morning, is_open: each(false, true)), no_records)
  for index, stretch in read_route(frame) {
    title = Block.all[index].title
    (column, row) = place_of(frame, title)
    line = frame.text().lines()[row]

    // A stretch that runs north or south is two columns wide, and `cells` has the first.
    expect stretch.cells.has(
      if stretch.arrow is '←' | '→' {
        expect line.contains("▲ {title}")
        (column - 2, row - 1)
      } else if line.contains("◄ {title}") {
        (column - 4, row)
      } else {
        pointer = place_of(frame, "►")
        expect pointer.1 == row and 1 <= pointer.0 - (column + title.size) <= 4
        (pointer.0 + 1, row)
      }
    )
  }
}

test "the labels of Grand Ave and Linden Hill have a street between them" {
  var frame = Frame.new(each((80, 23), (121, 37), (255, 90)))
  draw(edit frame, Parade.new(:morning), no_records)
  street = read_route(frame)[Int(Block.linden)].cells[0].0
  expect place_of(frame, "Linden Hill").0 + "Linden Hill".size
    < street
    < place_of(frame, "Grand Ave").0
}

test "a block's shade changes just where the legend says, however many cheered" {
  (applause, cheers) = (each(0, 34, 35, 79, 80, 169, 170, 280), each(0, 40))
  var frame = Frame.new((30, 3))
  grid = Grid { left: 0, top: 0, block_columns: 20, block_rows: 2 }
  draw_block(edit frame, grid, :grand, Tally { applause, cheers }, Parts {})
  bar = frame.runs()[0].first_where(run => run.text.contains("{shade_for(applause)}"))
  key = legend().first_where(run => run.text.contains("{shade_for(applause)}"))
  expect bar is not none and bar?.style.color == key?.style.color

  expect legend().map(run => run.text).join("")
    == " ░░ hushed 0+  ▒▒ polite 35+  ▓▓ warm 80+  ██ roaring 170+ "
}

test "the verdict goes by the average block's applause" {
  (total, verdict) = each(
    (314, "Was that the parade?"),
    (315, "A glimmer of promise"),
    (720, "The talk of the town"),
    (1530, "The avenue has a second sun!"),
  )
  var frame = Frame.new((80, 2))
  tallies = [Tally { applause: total, cheers: 40 }] + List.filled(8, Tally {})
  draw_summary(edit frame, 0, Parade.new(:morning), tallies)
  expect frame.text().contains(verdict)
}

test "the total of ribbons comes with its medal, or with how many more bronze needs" {
  (total, prize) = each(
    (0, "12 short of bronze"),
    (3, "9 short of bronze"),
    (11, "1 short of bronze"),
    (12, "bronze medal"),
    (17, "bronze medal"),
    (18, "silver medal"),
    (23, "silver medal"),
    (24, "gold medal"),
    (27, "gold medal"),
  )
  expect squeezed(ribbon_summary(total).map(run => run.text).join(""))
    == "{total} of 27 ribbons · {prize} · key: ★ cape ★ left arm ★ right arm"
}

test "each block's own ribbons are under its name and score, in their beams' colors" {
  var kinds_seen = Set<Text>()
  for sun in Sun.all {
    parade = rocked_parade(sun, is_open: true)
    var frame = Frame.new((80, 23))
    draw(edit frame, parade, no_records)
    expect frame.text().contains(" {parade.contest.total()} of 27 ribbons")
    for block in Block.all {
      (column, row) = place_of(frame, block.title)
      cells = frame.runs()[row + 2]
        .flat_map(run => run.text.char_list().map(glyph => (glyph, run.style.color)))
      for index, part in Part.all {
        expect cells[column + 2 * index]
          == if parade.contest.card(block).ribbons.has(part) {
            ('★', palette.sequins(part))
          } else {
            ('☆', palette.faint)
          }
      }

      kinds_seen.add(stars(parade, block))
    }
  }

  expect kinds_seen.size >= 5
}

fn stars(parade: Parade, block: Block) -> Text {
  held = parade.contest.card(block).ribbons
  [held.cape, held.left_arm, held.right_arm]
    .map(is_held => if is_held { "★" } else { "☆" })
    .join(" ")
}

test "on a terminal of 15 rows, one block's score doesn't run into another's" {
  parade = rocked_parade(:morning, is_open: true)
  fans = parade.crowd.people.values().filter(fan => fan.block == :grand and fan.cheer is not none)
  var frame = Frame.new((120, 14))
  draw(edit frame, parade, no_records)
  expect frame.text().contains(" {fans.sum(fan => fan.applause())} from {fans.size}/40")
    and frame.text().contains("Linden Hill")
}

// Words with single spaces between them. One that's `at_edge` may have been cropped.
data Phrase { text: Text, row: Int, at_edge: Bool }

fn Phrase.reads(self, text: Str) -> Bool { @text == text or (@at_edge and text.starts_with(@text)) }

fn is_route_glyph(glyph: Char) -> Bool { "░▒▓█↑→↓←▀▄▲◄►".char_list().has(glyph) }

// All that's written between the summary and the legend, apart from the route itself.
fn map_phrases(frame: Frame) -> List<Phrase> {
  var phrases = List<Phrase>(), is_on_map = false
  for row, line in frame.text().lines() {
    if line.contains("→") { is_on_map = true }
    if not is_on_map or line.trim().starts_with("░░ hushed") { continue }

    words = line.char_list().map(glyph => if is_route_glyph(glyph) { "  " } else { "{glyph}" })
    for piece in words.join("").split_text("  ") {
      text = piece.trim()
      if text.is_empty() { continue }
      at_edge =
        line.trim_end().ends_with(text) and line.trim_end().char_count() >= frame.columns - 1
      phrases.push(Phrase { text, row, at_edge })
    }
  }

  phrases
}

test "at any size, each name on the map has its own scores, and only the screen's edge hides any" {
  set_time_limit(120s)
  parade = rocked_parade(:morning, is_open: each(false, true))
  scores = Block.all.map(block => {
    fans = parade.crowd.people.values().filter(fan => fan.block == block and fan.cheer is not none)
    "{fans.sum(fan => fan.applause())} from {fans.size}/40"
  })

  for columns in 10..=100 {
    for rows in 0..=30 {
      var frame = Frame.new((columns, rows))
      draw(edit frame, parade, no_records)
      phrases = map_phrases(frame)
      for phrase in phrases {
        above = phrases.filter(other => other.row == phrase.row - 1)
        two_above = phrases.filter(other => other.row == phrase.row - 2)
        expect phrase.reads("start") or phrase.reads("finish") or Block.all.any(block => {
          phrase.reads(block.title)
            or (phrase.reads(scores[Int(block)]) and above.any(name => name.reads(block.title)))
            or (phrase.reads(stars(parade, block))
              and two_above.any(name => name.reads(block.title)))
        })
      }

      // The legend is below everything else.
      if columns >= 80 and (rows >= 23 or frame.text().contains("hushed")) {
        expect phrases.size == 3 * Block.all.size + 2
      }
    }
  }
}
