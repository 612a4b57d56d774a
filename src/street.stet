// Draws the parade from above. A tile is two columns wide and one row tall, which looks square.
import extra/tui { Color, Frame, Style }
import ./city { Sun }
import ./geometry { Tile }
import ./palette
import ./parade { Parade }
import ./route

// `corner` is the tile at the top left of the frame.
data Camera { corner: Tile, sun: Sun }

pub fn draw(edit frame: Frame, parade: Parade) {
  middle = route.center_line(parade.step())
  corner = Tile { x: middle.x - frame.columns / 4, y: middle.y - frame.rows / 2 }
  camera = Camera { corner, sun: parade.sun }

  draw_ground(edit frame, camera)
  draw_dancer(edit frame, camera, parade)
}

fn Camera.put(self, edit frame: Frame, tile: Tile, text: Str, style: Style) {
  frame.put(2 * (tile.x - @corner.x), tile.y - @corner.y, text, style)
}

fn draw_ground(edit frame: Frame, camera: Camera) {
  for row in 0..frame.rows {
    for column in 0..frame.columns.ceil_div(2) {
      tile = Tile { x: camera.corner.x + column, y: camera.corner.y + row }
      look = ground_look(camera.sun, tile)
      camera.put(edit frame, tile, look.glyphs, Style { color: look.color, background: look.fill })
    }
  }
}

data Look { glyphs: Str, color: Color, fill: Color }

fn ground_look(sun: Sun, tile: Tile) -> Look {
  ground = city.ground(tile)
  if ground is :building(floors) {
    return Look { glyphs: "▒▒", color: palette.roof_tiles(floors), fill: palette.roof(floors) }
  }

  is_shady = city.is_in_shadow(sun, tile)
  fill = pavement(ground, is_shady)
  if ground is :lawn {
    glyphs = if (tile.x + 2 * tile.y) % 3 == 0 { "♣ " } else { "  " }
    Look { glyphs, color: palette.leaves, fill }
  } else if is_shady {
    Look { glyphs: "/ ", color: palette.shade_texture, fill }
  } else {
    Look { glyphs: road_marking(tile), color: palette.road_paint, fill }
  }
}

table pavement(ground: city.Ground, is_shady: Bool) -> Color {
  :road | false => palette.sunny_road
  :road | true  => palette.shady_road
  :lawn | false => palette.sunny_lawn
  :lawn | true  => palette.shady_lawn
  _     | false => palette.sunny_sidewalk
  _     | true  => palette.shady_sidewalk
}

// A dashed line runs down the middle of each street, apart from the crossings.
fn road_marking(tile: Tile) -> Str {
  (across, down) = (city.from_street(tile.x), city.from_street(tile.y))
  if down == 0 and across > city.road_reach and across % 3 == 1 {
    "──"
  } else if across == 0 and down > city.road_reach and down % 3 == 1 {
    "▕ "
  } else {
    "  "
  }
}

fn draw_dancer(edit frame: Frame, camera: Camera, parade: Parade) {
  style = Style { color: palette.paper, background: palette.dancer, bold: true }
  camera.put(edit frame, parade.dancer_tile(), "()", style)
}
