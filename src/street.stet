// Draws the parade from above. A tile is two columns wide and one row tall, which looks square.
import extra/tui { Color, Frame, Style }
import ./city { Sun }
import ./contest { judge_of }
import ./costume { Part }
import ./geometry { Dot, Tile, dots_per_tile }
import ./light { Beam }
import ./palette
import ./parade { Parade }
import ./route { Block }
import ./sprites { Booth, Sprite }

// `corner` is the tile at the top left of the frame.
data Camera { corner: Tile, sun: Sun }

pub fn draw(edit frame: Frame, parade: Parade) {
  middle = route.center_line(parade.step())
  corner = Tile { x: middle.x - frame.columns / 4, y: middle.y - frame.rows / 2 }
  camera = Camera { corner, sun: parade.sun }

  beams = parade.beams()
  draw_ground(edit frame, camera)
  draw_way_ahead(edit frame, camera, parade.step())
  draw_finish_line(edit frame, camera)

  // A booth stops no light, so beams and panels are drawn over it.
  for block in Block.all {
    booth = booth_of(block, parade)
    camera.put_beside(edit frame, judge_of(block), booth.left, booth.right, booth.style)
  }

  draw_beams(edit frame, camera, beams)
  draw_dancer(edit frame, camera, parade, beams)
  draw_people(edit frame, camera, parade)

  sun = sun_tile(frame, camera, middle)
  camera.put(edit frame, sun, sun_label, Style {
    color: palette.night,
    background: palette.gold,
    bold: true,
  })

  point_to_judge(edit frame, camera.cell(judge_of(parade.block())), camera.cell(sun))
}

fn booth_of(block: Block, parade: Parade) -> Booth {
  if block == parade.block() { sprites.bright_booth } else { sprites.quiet_booth }
}

// The column and row of a tile's left half, which may be outside the frame.
fn Camera.cell(self, tile: Tile) -> (Int, Int) { (2 * (tile.x - @corner.x), tile.y - @corner.y) }

fn Camera.put(self, edit frame: Frame, tile: Tile, text: Str, style: Style) {
  (column, row) = @cell(tile)
  frame.put(column, row, text, style)
}

// Draws one glyph on each side of a tile.
fn Camera.put_beside(self, edit frame: Frame, tile: Tile, left: Str, right: Str, style: Style) {
  (column, row) = @cell(tile)
  frame.put(column - 1, row, left, style)
  frame.put(column + 2, row, right, style)
}

fn Camera.put_sprite(self, edit frame: Frame, tile: Tile, sprite: Sprite) {
  @put(edit frame, tile, sprite.glyphs, sprite.run().style)
}

// Draws one glyph over the ground, in the half of a tile that has this dot.
fn Camera.put_at_dot(self, edit frame: Frame, dot: Dot, glyph: Str, color: Color, glow: Int) {
  tile = dot.tile()
  background = palette.tinted(ground_look(@sun, tile).fill, color, glow)
  frame.put(dot.x.floor_div(2) - 2 * @corner.x, tile.y - @corner.y, glyph, Style {
    color,
    background,
    bold: true,
  })
}

fn draw_ground(edit frame: Frame, camera: Camera) {
  for row in 0..frame.rows {
    for column in 0..frame.columns.ceil_div(2) {
      tile = Tile { x: camera.corner.x + column, y: camera.corner.y + row }
      look = ground_look(camera.sun, tile)
      camera.put(edit frame, tile, look.glyphs, Style { color: look.color, background: look.fill })
    }
  }
}

data Look { glyphs: Str, color: Color, fill: Color }

fn ground_look(sun: Sun, tile: Tile) -> Look {
  ground = city.ground(tile)
  if ground is :building(floors) {
    return Look { glyphs: "▒▒", color: palette.roof_tiles(floors), fill: palette.roof(floors) }
  }

  is_shady = city.is_in_shadow(sun, tile)
  fill = pavement(ground, is_shady)
  if ground is :lawn {
    glyphs = if (tile.x + 2 * tile.y) % 3 == 0 { "♣ " } else { "  " }
    Look { glyphs, color: palette.leaves, fill }
  } else if is_shady {
    Look { glyphs: "/ ", color: palette.shade_texture, fill }
  } else {
    Look { glyphs: "  ", color: palette.road_paint, fill }
  }
}

table pavement(ground: city.Ground, is_shady: Bool) -> Color {
  :road | false => palette.sunny_road
  :road | true  => palette.shady_road
  :lawn | false => palette.sunny_lawn
  :lawn | true  => palette.shady_lawn
  _     | false => palette.sunny_sidewalk
  _     | true  => palette.shady_sidewalk
}

// Arrows on the road warn of each corner.
fn draw_way_ahead(edit frame: Frame, camera: Camera, from_step: Int) {
  for step in from_step.round_up(4)..route.last_step by 4 {
    glyph = route.block_at(step).heading.arrow
    camera.put_at_dot(
      edit frame,
      route.center_line(step).center(),
      glyph,
      palette.road_paint,
      glow: 0,
    )
  }
}

fn draw_finish_line(edit frame: Frame, camera: Camera) {
  finish = route.center_line(route.last_step)
  heading = route.block_at(route.last_step).heading
  for across in -city.road_reach..=city.road_reach {
    tile = Tile { x: finish.x + across * heading.dy, y: finish.y + across * heading.dx }
    camera.put(edit frame, tile, "▀▄", Style { color: palette.paper, background: palette.night })
  }
}

// A Braille character is two dots wide and four tall, so it can show each dot that a beam crosses.
const blank_braille: u32 = 0x2800
const braille_bits: [[u32; 2]; 4] = [[0x01, 0x08], [0x02, 0x10], [0x04, 0x20], [0x40, 0x80]]

data BeamCell { part: Part, bits: u32 = 0 }

fn draw_beams(edit frame: Frame, camera: Camera, beams: [Beam]) {
  var cells = Map<Dot, BeamCell>()
  for beam in beams {
    for distance in 0..beam.length {
      dot = beam.dot(distance)
      (across, down) = (dot.x.floor_mod(2), dot.y.floor_mod(dots_per_tile))
      top_left = Dot { x: dot.x - across, y: dot.y - down }
      edit cell = cells.get_or_insert(top_left, BeamCell { part: beam.mirror.part })
      cell.bits |= braille_bits[down][across]
    }
  }

  for top_left, cell in cells {
    glyph = Char.of(blank_braille + cell.bits) else panic("Braille has all 256 patterns")
    camera.put_at_dot(edit frame, top_left, "{glyph}", palette.sequins(cell.part), glow: 16)
  }

  // People are drawn later, so this spot of light only stays on a wall.
  for beam in beams {
    color = palette.sequins(beam.mirror.part)
    camera.put_at_dot(edit frame, beam.end, "✶", color, glow: 35)
  }
}

fn draw_dancer(edit frame: Frame, camera: Camera, parade: Parade, beams: [Beam]) {
  for mirror in parade.mirrors() {
    is_lit = beams.any(beam => beam.mirror == mirror)
    (glyph, glow) = if is_lit { ("◆", 40) } else { ("◇", 10) }
    camera.put_at_dot(edit frame, mirror.at, glyph, palette.sequins(mirror.part), glow)
  }

  camera.put_sprite(edit frame, parade.dancer_tile(), :dancer)
}

// How many ticks a spectator waves for after cheering.
const waving_ticks = 30

fn draw_people(edit frame: Frame, camera: Camera, parade: Parade) {
  for tile, person in parade.crowd.people {
    camera.put_sprite(edit frame, tile, sprites.of_spectator(person))
    if person.cheer is some(cheer) and parade.ticks - cheer.tick < waving_ticks {
      draw_waving(edit frame, camera, parade, tile, parade.ticks - cheer.tick)
    }
  }

  for drummer in parade.band.drummers {
    step = parade.step()
    camera.put_sprite(edit frame, drummer.tile(step), sprites.of_drummer(drummer, step))
  }
}

fn draw_waving(edit frame: Frame, camera: Camera, parade: Parade, tile: Tile, ticks: Int) {
  (left, right) = if ticks / 5 % 2 == 0 { (`\`, "/") } else { ("~", "~") }
  if Block.all.first_where(block => judge_of(block) == tile) is some(block) {
    style = Style { ..booth_of(block, parade).style, color: palette.delight }
    return camera.put_beside(edit frame, tile, left, right, style)
  }

  center = tile.center()
  camera.put_at_dot(edit frame, center.toward(270, 3), left, palette.delight, glow: 20)
  camera.put_at_dot(edit frame, center.toward(90, 3), right, palette.delight, glow: 20)
}

const sun_label = " ☼ sun "

// The sun sits at the edge of the picture, in the direction that its light comes from.
fn sun_tile(frame: Frame, camera: Camera, middle: Tile) -> Tile {
  var distance = 0
  loop {
    (column, row) = camera.cell(middle.center().toward(camera.sun.bearing, distance + 1).tile())
    if not (0 <= column <= frame.columns - sun_label.char_count() and 0 <= row < frame.rows) {
      break
    }

    distance += 1
  }

  middle.center().toward(camera.sun.bearing, distance).tile()
}

// Which side of the picture a column or a row is off, if any.
type Side = before | within | after

fn side_of(first: Int, last: Int, size: Int) -> Side {
  if first < 0 { :before } else if last >= size { :after } else { :within }
}

table arrow_to(across: Side, down: Side) -> Str? {
  :before | :before => "↖"
  :within | :before => "↑"
  :after  | :before => "↗"
  :before | :within => "←"
  :within | :within => none
  :after  | :within => "→"
  :before | :after  => "↙"
  :within | :after  => "↓"
  :after  | :after  => "↘"
}

// If the judge is outside the picture, puts an arrow on the nearest part of its edge.
fn point_to_judge(edit frame: Frame, judge: (Int, Int), sun: (Int, Int)) {
  across = side_of(judge.0, judge.0 + 1, frame.columns)
  arrow = arrow_to(across, side_of(judge.1, judge.1, frame.rows)) else return

  // The word goes on the outer side of the arrow if there's room, which is away from the sun.
  (label, arrow_at) = if across is :after or (across is :within and judge.0 < frame.columns / 2) {
    (" judge {arrow} ", 7)
  } else {
    (" {arrow} judge ", 1)
  }

  width = label.char_count()
  column = max(min(judge.0 - arrow_at, frame.columns - width), 0)
  var row = max(min(judge.1, frame.rows - 1), 0)
  if row == sun.1 and -width < column - sun.0 < sun_label.char_count() {
    row += if row == 0 { 1 } else { -1 }
  }

  frame.put(column, row, label, sprites.bright_booth.style)
}
