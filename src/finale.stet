// The map of applause and ribbons by block that ends a parade.
import extra/tui { Frame, Run }
import ./awards
import ./contest { Medal, Parts, all_ribbons }
import ./costume { Part }
import ./crowd { spectators_per_block }
import ./lettering { centered, clear, ink, write }
import ./palette
import ./parade { Parade }
import ./records { Standing }
import ./route { Block }
import ./tally { Tally }

// A block's applause falls into one of these, from `least` up. Each has a glyph as well as a color.
table Volume | least: Int | glyph: Str | color: tui.Color {
  hushed     | 0          | "░"        | :rgb(112, 116, 176)
  polite     | 35         | "▒"        | :rgb(196, 96, 190)
  warm       | 80         | "▓"        | :rgb(255, 140, 90)
  roaring    | 170        | "█"        | palette.gold
}

fn volume_of(applause: Int) -> Volume {
  Volume.all.last_where(volume => applause >= volume.least) else panic("applause isn't negative")
}

// What the papers say, given the average block.
table verdict(volume: Volume) -> Str {
  :hushed  => "Was that the parade?"
  :polite  => "A glimmer of promise"
  :warm    => "The talk of the town"
  :roaring => "The avenue has a second sun!"
}

// The route is three blocks wide and two tall.
const blocks_across = 3
const blocks_down = 2

// In any less room the labels would overlap, so a smaller screen crops the map.
const min_block_columns = 20
const min_block_rows = 5

// The blocks grow no larger than this, so a larger screen has margins.
const max_block_columns = 26
const max_block_rows = 9

// The room around the route. The last blocks' labels are to its right, and the summary is above it.
// The rows from its bottom street down have that street's labels, and end with the legend.
const label_columns = 18
const summary_rows = 5
const footer_rows = 6

// Where the map's crossings fall on the screen.
data Grid { left: Int, top: Int, block_columns: Int, block_rows: Int }

fn Grid.centered_in(frame: Frame) -> Grid {
  columns = frame.columns - label_columns
  rows = frame.rows - summary_rows - footer_rows
  block_columns = (columns / blocks_across).clamp(min_block_columns, max_block_columns)
  block_rows = (rows / blocks_down).clamp(min_block_rows, max_block_rows)
  Grid {
    left: max(columns - blocks_across * block_columns, 0) / 2,
    top: max(rows - blocks_down * block_rows, 0) / 2 + summary_rows,
    block_columns,
    block_rows,
  }
}

fn Grid.crossing(self, x: Int, y: Int) -> (Int, Int) {
  (@left + x * @block_columns, @top + y * @block_rows)
}

pub fn draw(edit frame: Frame, parade: Parade, standing: Standing) {
  tallies = tally.by_block(parade.crowd.people.values())
  grid = Grid.centered_in(frame)
  top = grid.top - summary_rows

  clear(edit frame)
  draw_summary(edit frame, top, parade, tallies)
  centered(edit frame, top + 2, ribbon_summary(parade.contest.total()))
  centered(edit frame, top + 3, awards.record_line(parade.sun, standing))
  for block in Block.all {
    draw_block(edit frame, grid, block, tallies[Int(block)], parade.contest.card(block).ribbons)
  }

  draw_ends(edit frame, grid)
  centered(edit frame, grid.crossing(0, blocks_down).1 + footer_rows - 1, legend())
}

fn draw_summary(edit frame: Frame, row: Int, parade: Parade, tallies: [Tally]) {
  applause = tallies.sum(each => each.applause)
  cheers = tallies.sum(each => each.cheers)
  delay = parade.delay()
  timing = if delay == 0s { "right on time" } else { "{delay.float_seconds().to_fixed(1)}s late" }
  centered(edit frame, row, [
    ink("APPLAUSE BY BLOCK", palette.gold),
    ink(" · {verdict(volume_of(applause / tallies.size))}"),
  ])
  centered(edit frame, row + 1, [
    ink("{applause} applause", palette.gold),
    ink(" · {cheers} of {parade.crowd.people.size} cheered · {timing}"),
  ])
}

// The total and what it earns, and then a key to the ribbons under each block's name.
fn ribbon_summary(total: Int) -> List<Run> {
  prize = if contest.medal_for(total) is some(medal) {
    awards.medal_badge(medal)
  } else {
    ink("{Medal.bronze.least - total} short of bronze")
  }

  key = Part.all.map(part => ink(" ★ {part.title}", palette.sequins(part)))
  [
    ink("{total} of {all_ribbons} ribbons", palette.gold),
    ink(" · "),
    prize,
    ink(" · key:", palette.faint),
  ] + key
}

fn draw_block(edit frame: Frame, grid: Grid, block: Block, score: Tally, ribbons: Parts) {
  volume = volume_of(score.applause)
  (column, row) = grid.crossing(block.x, block.y)
  (dx, dy) = (block.heading.dx, block.heading.dy)
  length = if dx == 0 { grid.block_rows } else { grid.block_columns }
  write(edit frame, column, row, [ink(block.heading.arrow)])
  for along in (if dx == 0 { 1 } else { 2 })..length - dx.abs() {
    write(edit frame, column + along * dx, row + along * dy, [
      ink(volume.glyph.repeat(2), volume.color),
    ])
  }

  draw_label(edit frame, grid, block, volume.color, [
    [ink(block.title)],
    [
      ink("{score.applause}", volume.color),
      ink(" from {score.cheers}/{spectators_per_block}", palette.faint),
    ],
    Part.all.map(part => {
      (glyph, color) = awards.ribbon_look(part, ribbons)
      ink("{glyph} ", color)
    }),
  ])
}

// Writes a label by its block, with a pointer that touches that block and no other.
fn draw_label(edit frame: Frame, grid: Grid, block: Block, color: tui.Color, lines: [List<Run>]) {
  (column, row) = grid.crossing(block.x, block.y)
  west = column + min(block.heading.dx, 0) * grid.block_columns
  north = row + min(block.heading.dy, 0) * grid.block_rows
  beside = north + grid.block_rows / 2 - 1
  width = lines.map(line => tui.row_width(line)).max() else panic("a label has lines")

  // To the right of Linden Hill, its label would be stacked under Grand Ave's.
  (pointer, pointer_column, text_column, top) = if block == :linden {
    ("►", west - 1, west - 2 - width, beside)
  } else if block.heading is :north | :south {
    ("◄", west + 2, west + 4, beside)
  } else {
    ("▲", west + 3, west + 5, north + 1)
  }

  write(edit frame, pointer_column, top, [ink(pointer, color)])
  for index, line in lines { write(edit frame, text_column, top + index, line) }
}

fn draw_ends(edit frame: Frame, grid: Grid) {
  (start, finish) = (grid.crossing(0, blocks_down), grid.crossing(blocks_across, blocks_down))
  write(edit frame, start.0, start.1 - 1, [ink("start", palette.faint)])
  write(edit frame, finish.0, finish.1, [ink("▀▄"), ink(" finish", palette.faint)])
}

fn legend() -> List<Run> {
  Volume.all.map(
    volume => ink(" {volume.glyph.repeat(2)} {volume.name} {volume.least}+ ", volume.color)
  )
}
