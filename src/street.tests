// Reads the picture back a cell at a time, and holds it to the rules.
import ./dances
import ./route { Heading }
import ./screens { place_of }
import ./spectator { Spectator }

// The street has 21 rows of a terminal that's 80 by 24.
const smallest_street = (80, 21)

data Cell { glyph: Char, style: Style }

// A cell's place in the city. It's half a tile wide, so `column` is twice a tile's x, or one more.
data Spot { column: Int, row: Int }

fn Spot.tile(self) -> Tile { Tile { x: @column.floor_div(2), y: @row } }

fn spot_of(dot: Dot) -> Spot { Spot { column: dot.x.floor_div(2), row: dot.y.floor_div(4) } }

// `judge_mark` is the arrow that points to the judge, and where it is.
type Picture { cells: Map<Spot, Cell>, top_left: Spot, sun_label: Spot, judge_mark: (Char, Spot)? }

// The picture is lined up with the city by finding the dancer, and not by asking the camera. The
// cells under the sun's label and the judge's mark are left out.
fn Picture.new(parade: Parade, size: (Int, Int)) -> Picture {
  var frame = Frame.new(size)
  draw(edit frame, parade)

  (dancer_column, dancer_row) = place_of(frame, "()")
  (sun_column, sun_row) = place_of(frame, " ☼ sun")
  left = 2 * parade.dancer_tile().x - dancer_column
  top = parade.dancer_tile().y - dancer_row

  var cells = Map<Spot, Cell>(), judge_mark: (Char, Spot)? = none
  for row, runs in frame.runs() {
    line = runs.flat_map(run => run.text.char_list().map(glyph => Cell { glyph, style: run.style }))
    expect line.size == size.0
    in_mark = runs.flat_map(run => List.filled(run.text.char_count(), run.text.contains("judge")))
    for column, cell in line {
      spot = Spot { column: left + column, row: top + row }
      if in_mark[column] {
        if not cell.glyph.is_space() and cell.glyph is not 'a'..='z' {
          judge_mark = (cell.glyph, spot)
        }
      } else if row != sun_row or not (0 <= column - sun_column < 7) {
        cells[spot] = cell
      }
    }
  }

  sun_label = Spot { column: left + sun_column, row: top + sun_row }
  Picture { cells, top_left: Spot { column: left, row: top }, sun_label, judge_mark }
}

// Shows `check` a hundred or so moments of one parade, under each sun. She whirls through all
// the lanes, and is drawn in the smallest street, in one with an even number of rows, and in a
// larger one with an odd number of columns.
fn watch_parade(check: fn(Parade, Picture)) {
  var parade = Parade.new(each(Sun.all))
  parade.pose = costume.Pose { facing: 0, spin: :clockwise, is_right_open: true }
  while not parade.is_over() {
    if parade.ticks % 20 == 0 { parade.sidestep(Heading.all[parade.ticks / 80 % 4]) }
    if parade.ticks % 70 == 0 { parade.pose.is_left_open = not parade.pose.is_left_open }
    parade.tick()
    if parade.ticks % 23 == 0 {
      sizes: List<(Int, Int)> = if parade.ticks % 4 == 0 {
        [(121, 37)]
      } else {
        [smallest_street, (80, 22)]
      }

      for size in sizes { check(parade, Picture(parade, size)) }
    }
  }
}

// Those that have a sprite, which covers the whole tile.
fn people_tiles(parade: Parade) -> Set<Tile> {
  Set.of(parade.crowd.people.keys() + parade.band.tiles(parade.step()) + [parade.dancer_tile()])
}

fn is_arm(glyph: Char) -> Bool { glyph is '\\' | '/' | '~' }

// A spectator who has just cheered waves an arm on each side.
fn is_waving_at(parade: Parade, spot: Spot) -> Bool {
  neighbor = Tile {
    ..spot.tile(),
    x: spot.tile().x + if spot.column.floor_mod(2) == 0 { -1 } else { 1 },
  }

  parade.crowd.people.get(neighbor)?.cheer is some(cheer) and parade.ticks - cheer.tick < 30
}

data BoothSide { glyph: Char, fill: Color }

// The side of a judge's booth that belongs in this cell, if one does.
fn booth_at(parade: Parade, spot: Spot) -> BoothSide? {
  for index, block in Block.all {
    judge = judge_of(block)
    is_here = index == min(parade.step() / 32, 8)
    (left, right, fill) = if is_here {
      ('[', ']', palette.judge)
    } else {
      ('(', ')', palette.other_judge)
    }

    if spot == Spot { column: 2 * judge.x - 1, row: judge.y } {
      return BoothSide { glyph: left, fill }
    }

    if spot == Spot { column: 2 * judge.x + 2, row: judge.y } {
      return BoothSide { glyph: right, fill }
    }
  }

  none
}

// The dots that a Braille character shows, in the order that Unicode numbers them.
fn dots_shown(spot: Spot, glyph: Char) -> Set<Dot> {
  var dots = Set<Dot>()
  if glyph is not '\u{2800}'..='\u{28ff}' { return dots }
  for bit, (x, y) in [(0, 0), (0, 1), (0, 2), (1, 0), (1, 1), (1, 2), (0, 3), (1, 3)] {
    if (Int(glyph) >> bit) % 2 == 1 {
      dots.add(Dot { x: 2 * spot.column + x, y: 4 * spot.row + y })
    }
  }

  dots
}

test "a beam is drawn on just the dots that it crosses, with a spot of light where it lands" {
  set_time_limit(120s)
  var dots_seen = 0, spots_seen = 0
  watch_parade((parade, picture) => {
    var crossed = Map<Spot, Set<Dot>>(), ends = Set<Spot>()
    for beam in parade.beams() {
      ends.add(spot_of(beam.end))
      for distance in 0..beam.length {
        dot = beam.mirror.at.toward(beam.bearing, distance)
        crossed.get_or_insert(spot_of(dot), Set()).add(dot)
      }
    }

    people = people_tiles(parade)
    panels = parade.mirrors().map(mirror => spot_of(mirror.at))
    for spot, cell in picture.cells {
      if people.has(spot.tile()) or panels.has(spot) or is_waving_at(parade, spot) { continue }
      dots = dots_shown(spot, cell.glyph)
      expect dots == (crossed.get(spot) else Set())
      expect (cell.glyph == '✶') == ends.has(spot)
      dots_seen += dots.size
      if cell.glyph == '✶' { spots_seen += 1 }
    }
  })

  expect dots_seen > 1000 and spots_seen > 10
}

test "a beam has the color of the part that throws it, so that she can tell which arm to close" {
  set_time_limit(120s)
  watch_parade((parade, picture) => {
    var colors = Map<Spot, List<Color>>()
    for beam in parade.beams() {
      for dot in List.filled_by(beam.length, distance => beam.dot(distance)) + [beam.end] {
        colors.get_or_insert(spot_of(dot), []).push_unique(palette.sequins(beam.mirror.part))
      }
    }

    for spot, cell in picture.cells {
      if cell.glyph is '\u{2800}'..='\u{28ff}' | '✶' { expect colors[spot].has(cell.style.color) }
    }
  })
}

test "a panel is drawn where it is, and shines just when it throws a beam" {
  set_time_limit(120s)
  watch_parade((parade, picture) => {
    (people, beams) = (people_tiles(parade), parade.beams())
    for spot, cell in picture.cells {
      if people.has(spot.tile()) or is_waving_at(parade, spot) { continue }

      // Two panels can share a cell, which then shows either.
      looks = parade.mirrors().filter(mirror => spot_of(mirror.at) == spot).map(mirror => {
        glyph = if beams.any(beam => beam.mirror == mirror) { '◆' } else { '◇' }
        (glyph, palette.sequins(mirror.part))
      })

      expect if cell.glyph is '◆' | '◇' {
        looks.has((cell.glyph, cell.style.color))
      } else {
        looks.is_empty()
      }

      expect cell.glyph != '◆' or not city.is_in_shadow(parade.sun, spot.tile())
    }
  })
}

fn expected_fill(ground: city.Ground, is_shady: Bool) -> Color {
  match ground {
    :building(floors) => palette.roof(floors)
    :road => if is_shady { palette.shady_road } else { palette.sunny_road }
    :sidewalk => if is_shady { palette.shady_sidewalk } else { palette.sunny_sidewalk }
    :lawn => if is_shady { palette.shady_lawn } else { palette.sunny_lawn }
  }
}

test "the walls and shadows that are drawn are the ones that the light meets" {
  set_time_limit(120s)
  watch_parade((parade, picture) => {
    people = people_tiles(parade)
    for spot, cell in picture.cells {
      tile = spot.tile()
      is_finish_line = tile.y == 64 and 92 <= tile.x <= 100
      is_booth = booth_at(parade, spot)?.fill == cell.style.background
      if people.has(tile) or is_finish_line or is_booth { continue }

      (ground, is_shady) = (city.ground(tile), city.is_in_shadow(parade.sun, tile))
      fill = expected_fill(ground, is_shady)
      if cell.style.bold {
        // Whatever is drawn over the ground may glow, but the ground shows through.
        expect [0, 10, 16, 20, 35, 40].any(glow => {
          cell.style.background == palette.tinted(fill, cell.style.color, glow)
        })

        continue
      }

      // The glyphs tell the same story, for a terminal without color.
      expect cell.style.background == fill
      expect (cell.glyph == '▒') == (ground is :building(_))
      expect (cell.glyph == '/')
        == (is_shady and ground is :road | :sidewalk and spot.column.floor_mod(2) == 0)
    }
  })
}

fn brightness(color: Color) -> Int {
  :rgb(red, green, blue) = color else panic("every color in the palette is RGB")
  Int(red) + Int(green) + Int(blue)
}

test "any ground in shadow is darker than any in the sun" {
  shady = each(palette.shady_road, palette.shady_sidewalk, palette.shady_lawn)
  sunny = each(palette.sunny_road, palette.sunny_sidewalk, palette.sunny_lawn)
  expect brightness(shady) < brightness(sunny)
}

test "the arrows on the road point the way that the parade will go, to the finish line" {
  set_time_limit(120s)
  var arrows_seen = Set<Int>(), has_seen_finish = false
  watch_parade((parade, picture) => {
    for step in parade.step()..=route.last_step {
      (tile, next) = (route.center_line(step), route.center_line(step + 1))
      cell = picture.cells.get(spot_of(tile.center())) else continue
      if step == route.last_step and cell.glyph == '▄' { has_seen_finish = true }
      heading = Heading.all.first_where(way => way.arrow == "{cell.glyph}") else continue
      expect (heading.dx, heading.dy) == (next.x - tile.x, next.y - tile.y)
      arrows_seen.add(step)
    }
  })

  // There's one every four steps, and she has passed the first before any picture is taken.
  expect arrows_seen == Set.of(List.filled_by(71, index => 4 + 4 * index)) and has_seen_finish
}

fn expected_face(person: Spectator) -> Str {
  if person.eyes is :squinting(_) { return "><" }
  if person.cheer is not none { return "^^" }
  if person.eyes is :flashed(_) { "OO" } else { "oo" }
}

test "everyone is drawn where they stand, and looks the way that the light has left them" {
  set_time_limit(120s)
  watch_parade((parade, picture) => {
    var faces = parade.crowd.people.map((tile, person) => (tile, expected_face(person)))
    for drummer in parade.band.drummers {
      sticks = if (parade.step() + drummer.post.lane) % 2 == 0 { `\/` } else { "||" }
      faces.push((drummer.tile(parade.step()), if drummer.dazzled_for > 0 { "@@" } else { sticks }))
    }

    for (tile, face) in faces {
      for half, glyph in face.char_list() {
        cell = picture.cells.get(Spot { column: 2 * tile.x + half, row: tile.y }) else continue
        expect cell.glyph == glyph
      }
    }

    for spot, cell in picture.cells {
      if is_waving_at(parade, spot) {
        expect is_arm(cell.glyph) and cell.style.color == palette.delight
      }
    }
  })
}

test "the sun is drawn on the side that its light comes from" {
  parade = Parade.new(each(Sun.all))
  label = Picture(parade, (121, 61)).sun_label.tile()
  (east, north) = (label.x - parade.dancer_tile().x, parade.dancer_tile().y - label.y)
  bearing = F64(east).atan2(F64(north)).to_degrees() + if east < 0 { 360.0 } else { 0.0 }
  expect (bearing - F64(parade.sun.bearing)).abs() < 2.0
}

test "the judges, and nobody else, stand in booths, which only light and panels can hide" {
  set_time_limit(120s)
  var sides_seen = Set<Spot>(), quiet_sides_seen = Set<Spot>()
  watch_parade((parade, picture) => {
    for spot, cell in picture.cells {
      is_light = cell.glyph is '\u{2800}'..='\u{28ff}' | '✶' | '◆' | '◇'
      is_booth = [palette.judge, palette.other_judge].has(cell.style.background)
      side = booth_at(parade, spot)
      expect is_booth == (side is not none and not is_light)
      if is_booth {
        // Only the booth of the block that she's in is bright, even while its judge waves.
        is_bright = cell.style.background == palette.judge
        expect cell.style.background == side?.fill and cell.style.bold == is_bright
        expect cell.glyph == side?.glyph or is_waving_at(parade, spot)
        if is_bright { sides_seen.add(spot) } else { quiet_sides_seen.add(spot) }
      }
    }
  })

  expect sides_seen.size == 2 * 9 and quiet_sides_seen.size >= 2 * 7
}

// What's drawn on each side of this block's judge.
fn Picture.booth(self, block: Block) -> List<(Char, Color)> {
  judge = judge_of(block)
  [2 * judge.x - 1, 2 * judge.x + 2].map(column => {
    cell = @cells[Spot { column, row: judge.y }]
    (cell.glyph, cell.style.background)
  })
}

fn picture_at(time: Duration, dance: Str) -> Picture {
  Picture(dances.danced(:morning, dance, time), smallest_street)
}

test "a judge's booth goes quiet when she leaves their block, and is bright if she backs into it" {
  bright = [('[', palette.judge), (']', palette.judge)]
  quiet = [('(', palette.other_judge), (')', palette.other_judge)]
  in_market = picture_at(17s, dances.three_ribbons)
  expect in_market.booth(:market) == bright and in_market.judge_mark is none

  in_chapel = picture_at(23.5s, dances.three_ribbons)
  expect in_chapel.booth(:market) == quiet
  (arrow, spot) = in_chapel.judge_mark else panic("Chapel St's judge is out of sight")
  expect arrow == '↑' and spot.tile().x == judge_of(:chapel).x

  back_in_market = picture_at(23.55s, "{dances.three_ribbons}, b 23.5")
  expect back_in_market.booth(:market) == bright and back_in_market.judge_mark is none
}

test "a judge who cheers from another block waves from a quiet booth" {
  picture = Picture(dances.danced(:morning, dances.three_ribbons, 5.2s), (201, 21))
  expect picture.booth(:market) == [('\\', palette.other_judge), ('/', palette.other_judge)]
}

const arrow_ways = Map.of_pairs([
  ('↖', (-1, -1)),
  ('↑', (0, -1)),
  ('↗', (1, -1)),
  ('←', (-1, 0)),
  ('→', (1, 0)),
  ('↙', (-1, 1)),
  ('↓', (0, 1)),
  ('↘', (1, 1)),
])

test "a mark at the edge points to this block's judge just when they're out of sight" {
  set_time_limit(120s)
  (columns, rows) = each(smallest_street, (80, 22), (41, 9))
  var parade = Parade.new(each(Sun.all)), marks_seen = 0
  parade.pose.facing = parade.sun.bearing
  while not parade.is_over() {
    // Making the picture also checks that the mark leaves the sun's label alone.
    picture = Picture(parade, (columns, rows))
    judge = judge_of(Block.all[parade.step() / 32])
    (column, row) = (2 * judge.x - picture.top_left.column, judge.y - picture.top_left.row)
    way = (
      if column < 0 { -1 } else if column + 2 > columns { 1 } else { 0 },
      if row < 0 { -1 } else if row >= rows { 1 } else { 0 },
    )

    expect (picture.judge_mark is none) == (way == (0, 0))
    if picture.judge_mark is some((arrow, spot)) {
      expect arrow_ways[arrow] == way
      marks_seen += 1

      // A full-size picture has the arrow on the very edge, and in line with the judge.
      if columns == 80 {
        expect spot.column - picture.top_left.column == column.clamp(1, columns - 2)
        expect spot.row - picture.top_left.row == row.clamp(0, rows - 1)
      }
    }

    for _ in 0..7 { parade.tick() }
  }

  expect marks_seen > 30
}
