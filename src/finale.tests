import ./city { Sun }
import ./costume { Pose }

// She rocks back and forth, so some blocks go well and others badly.
fn rocked_parade(sun: Sun, is_open: Bool) -> Parade {
  var parade = Parade.new(sun)
  parade.pose = Pose { ..parade.pose, is_left_open: is_open, is_right_open: is_open }
  while not parade.is_over() {
    parade.pose.spin = if parade.ticks / 20 % 2 == 0 { :counterclockwise } else { :clockwise }
    parade.tick()
  }

  parade
}

table shade_for(applause: Int) -> Char {
  0..=34   => '░'
  35..=79  => '▒'
  80..=169 => '▓'
  else     => '█'
}

const moves = Map.of_pairs([('↑', (0, -1)), ('→', (1, 0)), ('↓', (0, 1)), ('←', (-1, 0))])

// An arrow on the map, and the shading that leads on from it.
data Stretch { arrow: Char, shades: Set<Char> }

// Follows the arrows from the start to the finish line, as a player would.
fn read_route(frame: Frame) -> List<Stretch> {
  lines = frame.text().lines()
  label_row = lines.find_where(line => line.contains("start")) else panic("it's labeled")
  var column = lines[label_row].cut_text("start").0.char_count(), row = label_row + 1
  var stretches = List<Stretch>(), move = (0, 0)
  loop {
    glyph = lines[row].char_list()[column]
    if glyph == '▀' { return stretches }
    if moves.get(glyph) is some(turn) {
      move = turn
      stretches.push(Stretch { arrow: glyph, shades: Set() })
    } else if glyph != ' ' {
      stretches[stretches.size - 1].shades.add(glyph)
    }

    column += move.0
    row += move.1
  }
}

test "each block on the route is shaded by its own applause, and the totals miss no cheer" {
  var shades_seen = Set<Char>()
  for sun in Sun.all {
    for is_open in [false, true] {
      parade = rocked_parade(sun, is_open)
      fans = parade.crowd.people.values().filter(person => person.cheer is not none)
      shades = Block.all.map(block => {
        shade_for(fans.filter(fan => fan.block == block).sum(fan => fan.applause()))
      })

      shades_seen.extend(shades)
      for size in [(80, 23), (121, 37), (255, 90)] {
        var frame = Frame.new(size)
        draw(edit frame, parade)
        stretches = read_route(frame)
        expect stretches.map(stretch => stretch.arrow) == "→→↑←↑→→↓↓".char_list()
        expect stretches.map(stretch => stretch.shades) == shades.map(shade => Set.of([shade]))
        expect frame.text()
          .contains(" {fans.sum(fan => fan.applause())} applause · {fans.size} of 360 cheered")
      }
    }
  }

  expect shades_seen.size == 4
}

test "a block's shade changes just where the legend says, however many cheered" {
  (applause, cheers) = (each(0, 34, 35, 79, 80, 169, 170, 280), each(0, 40))
  var frame = Frame.new((30, 3))
  grid = Grid { left: 0, top: 0, block_columns: 20, block_rows: 2 }
  draw_block(edit frame, grid, :grand, Tally { applause, cheers })
  bar = frame.runs()[0].first_where(run => run.text.contains("{shade_for(applause)}"))
  key = legend().first_where(run => run.text.contains("{shade_for(applause)}"))
  expect bar is not none and bar?.style.color == key?.style.color

  expect legend().map(run => run.text).join("")
    == " ░░ hushed 0+  ▒▒ polite 35+  ▓▓ warm 80+  ██ roaring 170+ "
}

test "the verdict goes by the average block's applause" {
  (total, verdict) = each(
    (314, "Was that the parade?"),
    (315, "A glimmer of promise"),
    (720, "The talk of the town"),
    (1530, "The avenue has a second sun!"),
  )
  var frame = Frame.new((80, 2))
  tallies = [Tally { applause: total, cheers: 40 }] + List.filled(8, Tally {})
  draw_summary(edit frame, 0, Parade.new(:morning), tallies)
  expect frame.text().contains(verdict)
}
