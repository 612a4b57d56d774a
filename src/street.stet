// Draws the parade from above. A tile is two columns wide and one row tall, which looks square.
import extra/tui { Color, Frame, Style }
import ./city { Sun }
import ./costume { Part }
import ./geometry { Dot, Tile, dots_per_tile }
import ./light { Beam }
import ./palette
import ./parade { Parade }
import ./route

// `corner` is the tile at the top left of the frame.
data Camera { corner: Tile, sun: Sun }

pub fn draw(edit frame: Frame, parade: Parade) {
  middle = route.center_line(parade.step())
  corner = Tile { x: middle.x - frame.columns / 4, y: middle.y - frame.rows / 2 }
  camera = Camera { corner, sun: parade.sun }

  beams = parade.beams()
  draw_ground(edit frame, camera)
  draw_beams(edit frame, camera, beams)
  draw_dancer(edit frame, camera, parade, beams)
}

fn Camera.put(self, edit frame: Frame, tile: Tile, text: Str, style: Style) {
  frame.put(2 * (tile.x - @corner.x), tile.y - @corner.y, text, style)
}

// Draws one glyph over the ground, in the half of a tile that has this dot.
fn Camera.put_at_dot(self, edit frame: Frame, dot: Dot, glyph: Str, color: Color, glow: Int) {
  tile = dot.tile()
  background = palette.tinted(ground_look(@sun, tile).fill, color, glow)
  frame.put(dot.x.floor_div(2) - 2 * @corner.x, tile.y - @corner.y, glyph, Style {
    color,
    background,
    bold: true,
  })
}

fn draw_ground(edit frame: Frame, camera: Camera) {
  for row in 0..frame.rows {
    for column in 0..frame.columns.ceil_div(2) {
      tile = Tile { x: camera.corner.x + column, y: camera.corner.y + row }
      look = ground_look(camera.sun, tile)
      camera.put(edit frame, tile, look.glyphs, Style { color: look.color, background: look.fill })
    }
  }
}

data Look { glyphs: Str, color: Color, fill: Color }

fn ground_look(sun: Sun, tile: Tile) -> Look {
  ground = city.ground(tile)
  if ground is :building(floors) {
    return Look { glyphs: "▒▒", color: palette.roof_tiles(floors), fill: palette.roof(floors) }
  }

  is_shady = city.is_in_shadow(sun, tile)
  fill = pavement(ground, is_shady)
  if ground is :lawn {
    glyphs = if (tile.x + 2 * tile.y) % 3 == 0 { "♣ " } else { "  " }
    Look { glyphs, color: palette.leaves, fill }
  } else if is_shady {
    Look { glyphs: "/ ", color: palette.shade_texture, fill }
  } else {
    Look { glyphs: road_marking(tile), color: palette.road_paint, fill }
  }
}

table pavement(ground: city.Ground, is_shady: Bool) -> Color {
  :road | false => palette.sunny_road
  :road | true  => palette.shady_road
  :lawn | false => palette.sunny_lawn
  :lawn | true  => palette.shady_lawn
  _     | false => palette.sunny_sidewalk
  _     | true  => palette.shady_sidewalk
}

// A dashed line runs down the middle of each street, apart from the crossings.
fn road_marking(tile: Tile) -> Str {
  (across, down) = (city.from_street(tile.x), city.from_street(tile.y))
  if down == 0 and across > city.road_reach and across % 3 == 1 {
    "──"
  } else if across == 0 and down > city.road_reach and down % 3 == 1 {
    "▕ "
  } else {
    "  "
  }
}

// A Braille character is two dots wide and four tall, so it can show each dot that a beam crosses.
const blank_braille: u32 = 0x2800
const braille_bits: [[u32; 2]; 4] = [[0x01, 0x08], [0x02, 0x10], [0x04, 0x20], [0x40, 0x80]]

data BeamCell { part: Part, bits: u32 = 0 }

fn draw_beams(edit frame: Frame, camera: Camera, beams: [Beam]) {
  var cells = Map<Dot, BeamCell>()
  for beam in beams {
    for distance in 0..beam.length {
      dot = beam.dot(distance)
      (across, down) = (dot.x.floor_mod(2), dot.y.floor_mod(dots_per_tile))
      top_left = Dot { x: dot.x - across, y: dot.y - down }
      edit cell = cells.get_or_insert(top_left, BeamCell { part: beam.mirror.part })
      cell.bits |= braille_bits[down][across]
    }
  }

  for top_left, cell in cells {
    glyph = Char.of(blank_braille + cell.bits) else panic("Braille has all 256 patterns")
    camera.put_at_dot(edit frame, top_left, "{glyph}", palette.sequins(cell.part), glow: 16)
  }

  // People are drawn later, so this spot of light only stays on a wall.
  for beam in beams {
    color = palette.sequins(beam.mirror.part)
    camera.put_at_dot(edit frame, beam.dot(beam.length), "✶", color, glow: 35)
  }
}

fn draw_dancer(edit frame: Frame, camera: Camera, parade: Parade, beams: [Beam]) {
  for mirror in parade.mirrors() {
    is_lit = beams.any(beam => beam.mirror == mirror)
    (glyph, glow) = if is_lit { ("◆", 40) } else { ("◇", 10) }
    camera.put_at_dot(edit frame, mirror.at, glyph, palette.sequins(mirror.part), glow)
  }

  style = Style { color: palette.paper, background: palette.dancer, bold: true }
  camera.put(edit frame, parade.dancer_tile(), "()", style)
}
