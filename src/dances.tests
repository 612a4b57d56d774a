// What a dance means, for every test that performs one, and some dances whose results are known.
//
// "d 3" means that d is pressed just after the tick at 3 s of marching. Keys are pressed in the
// order of their times, and those that share a time in the order written. For b, the game is paused
// first, and marches on afterward.
import ./city { Sun }
import ./parade { Parade, tick_length }

// In the morning it wins Station Row's three ribbons, and 247 applause.
pub const three_ribbons = "d 3, x 3.5, a 4, z 5.5, s 8.5"

// The same without its last key, so that she goes on to dazzle a drummer and lose them.
pub const three_lost = "d 3, x 3.5, a 4, z 5.5"

// In the morning it wins the cape's ribbon in Station Row, loses it, and wins it again.
pub const won_again = "d 0, a 3, s 6.5, d 9.5"

// In the morning it misses the left arm's ribbon in Station Row, and backs up to win it.
pub const second_go = "d 3, x 3.5, a 4, s 5, b 9, z 9, a 9, s 12.5"

// In the morning it has won the first three blocks' nine ribbons by its last key.
pub const opening = "d 3, x 3.5, a 4, z 5.5, d 10.5, s 16.5, a 22.5, s 29"

// In the morning it wins 661 applause, and no ribbons.
pub const whirl = "d 0, z 0, x 0"

// It has every key, and its last ones are written out of order.
pub const every_key = opening + ", Right 23, Left 27, Up 12, Down 14, b 20"

// Each wins all 27 ribbons.
pub fn perfect(sun: Sun) -> Text {
  match sun {
    :morning => "d 3, x 3.5, a 4, z 5.5, d 10.5, s 16.5, a 22.5, s 29, a 36.5, x 38, Up 38.5, "
      + "s 39, d 40, x 47, a 47.5, d 54, a 61, Down 67, Up 71, s 71.5, d 82, a 88, s 92"
    :midday => "d 3.5, x 4, a 4.5, z 5.5, s 8, d 15.5, s 18, a 23, Left 23.5, d 28, a 31, "
      + "d 37.5, s 39, d 45.5, a 50.5, d 55, z 61.5, s 62.5, a 68, z 70, s 73.5, d 85.5, z 91.5, "
      + "a 92, s 93.5"
    :evening => "d 3.5, x 4, a 4.5, z 6, s 7, a 12, d 15.5, a 20.5, s 27, d 31, Down 37, a 42.5, "
      + "d 46, s 52, d 57.5, a 59, d 64.5, z 70, a 71, d 77.5, z 82.5, a 84.5, Left 93, s 95"
  }
}

// `word` is how a dance writes the key, and `typed` is what a terminal sends for it.
pub table DanceKey | word: Str | typed: Str {
  a                | "a"       | "a"
  s                | "s"       | "s"
  d                | "d"       | "d"
  z                | "z"       | "z"
  x                | "x"       | "x"
  b                | "b"       | " b "
  up               | "Up"      | "\x1b[A"
  down             | "Down"    | "\x1b[B"
  right            | "Right"   | "\x1b[C"
  left             | "Left"    | "\x1b[D"
}

// Does what the key should, for a test that has no view.
pub fn perform(edit parade: Parade, key: DanceKey) {
  match key {
    :a => parade.pose.spin = :counterclockwise
    :s => parade.pose.spin = :still
    :d => parade.pose.spin = :clockwise
    :z => parade.pose.is_left_open = not parade.pose.is_left_open
    :x => parade.pose.is_right_open = not parade.pose.is_right_open
    :b => parade.back_up()
    :up => parade.sidestep(:north)
    :down => parade.sidestep(:south)
    :right => parade.sidestep(:east)
    :left => parade.sidestep(:west)
  }
}

pub data Press { key: DanceKey, at: Duration }

// A dance's presses before `until`, in the order that they're made.
pub fn presses(dance: Str, until: Duration = 1h) -> List<Press> {
  written = dance.split(',').filter(piece => not piece.is_blank()).map(piece => parse_press(piece))
  written.filter(press => press.at < until).sorted_by(press => press.at)
}

fn parse_press(text: Str) -> Press {
  (word, some(time)) = text.trim().cut(' ') else panic("a press has a key and a time")
  key = DanceKey.all.first_where(known => known.word == word) else panic("no dance has {word}")
  seconds = time.to_float() else panic("a time is a number")
  ms = (1000.0 * seconds).round().to_int() else panic("a time is finite")
  if ms % tick_length.ms() != 0 { panic("no tick comes at {time} s") }
  Press { key, at: Duration.from_ms(ms) }
}

test "a dance's keys come in the order of their times, and ties in the order written" {
  dance = "d 3, s 9, b 9, a 9, Right 0.05"
  expect presses(dance).map(press => press.key) == [:right, :d, :s, :b, :a]
  expect presses(dance, until: 9s).map(press => press.at) == [50ms, 3s]
}

pub fn time_of(parade: Parade) -> Duration { tick_length * parade.ticks }

// Dances until the time is up or the parade is over, and calls `watch` after each tick.
pub fn follow(sun: Sun, dance: Str, until: Duration, watch: fn(Parade)) -> Parade {
  var parade = Parade.new(sun)
  for press in presses(dance, until) {
    march_to(edit parade, press.at, watch)
    if parade.is_over() { break }
    perform(edit parade, press.key)
  }

  march_to(edit parade, until, watch)
  parade
}

fn march_to(edit parade: Parade, time: Duration, watch: fn(Parade)) {
  while time_of(parade) < time and not parade.is_over() {
    parade.tick()
    watch(parade)
  }
}

pub fn danced(sun: Sun, dance: Str, until: Duration = 1h) -> Parade {
  follow(sun, dance, until, _ => {})
}
