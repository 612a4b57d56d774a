// The march and the clock, through the view.
import system { FakeDisk }
import ./backlog { Backlog, Counter }
import ./game { Game, down, up }

with Fs, Disk, FileInfo, FileControl = FakeDisk.new(), Backlog = Counter.new()

type BusyMs = Int where 0 <= it <= 750

// The game is busy for each of these times in turn, and then finds some keys waiting.
fn check_keeps_time(spells: [BusyMs]) {
  var game = Game.in_midday_march(), time = 0
  game.session.resize((20, 6))
  keys = ["", "a", "s", "d", "z", "x", "k", up, down, "zzz{up}"]
  for index, ms in spells {
    game.session.advance(Duration.from_ms(ms))
    time += ms
    game.press(keys[index % keys.size])
    expect game.app.parade.ticks == time / 50
  }
}

test "the parade marches by itself" {
  var game = Game.in_midday_march()
  expect game.screen().contains("Station Row")
  game.wait(14)
  expect game.app.parade.step() == 2
}

test "the march keeps time by the clock, however fast the keys come" {
  var game = Game.in_midday_march()
  for _ in 0..70 {
    game.session.advance(10ms)
    game.press("s{up}{down}")
  }

  expect game.app.parade.ticks == 14 and game.app.parade.step() == 2
}

test "the march keeps time however long each frame takes, up to three quarters of a second" {
  // A parade isn't long enough for all of these times.
  first = each(0..5)
  check_keeps_time(List.filled_by(751, ms => BusyMs(ms)).filter(ms => ms % 5 == first))
}

test "the march keeps time if a frame of three quarters of a second begins between two ticks" {
  check_keeps_time([BusyMs(each(1, 49)), 750])
}

test "the march keeps time when frames take uneven times" (spells: List<BusyMs>) {
  check_keeps_time(spells.first_items(100))
}

test "after a tick that's over 0.75 s late she only goes that one, and then keeps time again" {
  var game = Game.in_midday_march()
  game.session.advance(each(801ms, 1h))
  _ = game.screen()
  expect game.app.parade.ticks == 1
  game.wait(3)
  expect game.app.parade.ticks == 4
}

test "the time of a pause is never made up" {
  var game = Game.in_midday_march()
  game.wait(3)
  game.press(" ")
  game.session.advance(each(10ms, 200ms, 1h))
  game.press(" ")
  game.session.advance(49ms)
  game.press("s")
  expect game.app.parade.ticks == 3
  game.session.advance(1ms)
  game.press("s")
  expect game.app.parade.ticks == 4
}
