// Dances whose results are known. "d 3" means that d is pressed just after the tick at 3 s.
// For b, the game is paused first, and marches on afterward. Pauses don't count toward the time.
import ./city { Sun }
import ./parade { Parade, tick_length }

// In the morning it wins Station Row's three ribbons, and 247 applause.
pub const three_ribbons = "d 3, x 3.5, a 4, z 5.5, s 8.5"

// The same without its last key, so that she goes on to dazzle a drummer and lose them.
pub const three_lost = "d 3, x 3.5, a 4, z 5.5"

// In the morning it misses the left arm's ribbon in Station Row, and backs up to win it.
pub const second_go = "d 3, x 3.5, a 4, s 5, b 9, z 9, a 9, s 12.5"

// In the morning it has won the first three blocks' nine ribbons by its last key.
pub const opening = "d 3, x 3.5, a 4, z 5.5, d 10.5, s 16.5, a 22.5, s 29"

// In the morning it wins 661 applause, and no ribbons.
pub const whirl = "d 0, z 0, x 0"

// Each wins all 27 ribbons.
pub fn perfect(sun: Sun) -> Text {
  match sun {
    :morning => "d 3, x 3.5, a 4, z 5.5, d 10.5, s 16.5, a 22.5, s 29, a 36.5, x 38, Up 38.5, "
      + "s 39, d 40, x 47, a 47.5, d 54, a 61, Down 67, Up 71, s 71.5, d 82, a 88, s 92"
    :midday => "d 3.5, x 4, a 4.5, z 5.5, s 8, d 15.5, s 18, a 23, Left 23.5, d 28, a 31, "
      + "d 37.5, s 39, d 45.5, a 50.5, d 55, z 61.5, s 62.5, a 68, z 70, s 73.5, d 85.5, z 91.5, "
      + "a 92, s 93.5"
    :evening => "d 3.5, x 4, a 4.5, z 6, s 7, a 12, d 15.5, a 20.5, s 27, d 31, Down 37, a 42.5, "
      + "d 46, s 52, d 57.5, a 59, d 64.5, z 70, a 71, d 77.5, z 82.5, a 84.5, Left 93, s 95"
  }
}

pub data Press { key: Text, at: Duration }

pub fn presses(dance: Str) -> List<Press> {
  dance.split(',').filter(piece => not piece.is_blank()).map(piece => {
    (key, some(time)) = piece.trim().cut(' ') else panic("a press has a key and a time")
    seconds = time.to_float() else panic("a time is a number")
    Press { key, at: Duration.from_ms((1000.0 * seconds).round().to_int() else panic("finite")) }
  })
}

pub fn time_of(parade: Parade) -> Duration { tick_length * parade.ticks }

// Dances until the time is up or the parade is over, and calls `watch` after each tick.
pub fn follow(sun: Sun, dance: Str, until: Duration, watch: fn(Parade)) -> Parade {
  var parade = Parade.new(sun)
  keys = presses(dance)
  while time_of(parade) < until and not parade.is_over() {
    for press in keys {
      if press.at == time_of(parade) { perform(edit parade, press.key) }
    }

    parade.tick()
    watch(parade)
  }

  parade
}

pub fn danced(sun: Sun, dance: Str, until: Duration = 1h) -> Parade {
  follow(sun, dance, until, _ => {})
}

fn perform(edit parade: Parade, key: Str) {
  match key {
    "a" => parade.pose.spin = :counterclockwise
    "s" => parade.pose.spin = :still
    "d" => parade.pose.spin = :clockwise
    "z" => parade.pose.is_left_open = not parade.pose.is_left_open
    "x" => parade.pose.is_right_open = not parade.pose.is_right_open
    "b" => parade.back_up()
    "Up" => parade.sidestep(:north)
    "Down" => parade.sidestep(:south)
    "Left" => parade.sidestep(:west)
    else => panic("no dance has {key}")
  }
}
