// The title and the rehearsal, through the view.
import system { FakeDisk }
import ./app { App }
import ./backlog { Backlog, Counter }
import ./costume { Pose }
import ./game { Game, up }
import ./screens { has_beam, marked_in }

with Fs, Disk, FileInfo, FileControl = FakeDisk.new(), Backlog = Counter.new()

// With Caps Lock on, she spins, opens both arms and steps north, and half a second passes.
fn Game.after_rehearsal() -> Game {
  var game = Game.at_morning_title()
  game.press("DZX{up}")
  game.wait(10)
  game
}

test "the title explains the judges and the medals, with no line cut short" {
  var game = Game.at_morning_title()
  screen = game.screen()
  expect screen.contains(
    "[oo]     While you're in a block, flash its judge with the cape and each arm"
  )
  expect screen.contains("for three ribbons. Dazzle a drummer there, and they're taken back.")
  expect screen.contains("12 ribbons earn a bronze medal, 18 silver and 24 gold.")
}

test "t changes the time of day, but only before the start" {
  var game = Game.at_midday_title()
  game.press("t")
  expect game.app.parade.sun == :evening
  game.press("tt")
  expect game.app.parade.sun == :midday
  game.press("\rt")
  expect game.app.parade.sun == :midday and game.app.stage == :marching
}

test "the title marks the sun that's chosen" {
  var game = Game.at_midday_title()
  for name in ["evening", "morning", "midday"] {
    game.press("t")
    expect marked_in(game.frame(), 10) == [" {name} "]
  }
}

test "she can rehearse at the title, where the parade waits and nobody reacts" {
  var game = Game.at_midday_title()
  start = game.app.parade
  game.press("dzx")
  game.wait(40)
  expect game.screen().contains("start the parade") and has_beam(game.screen())
  expect game.app.parade.pose.facing == start.pose.facing + 80
  expect game.app.parade.progress == 0 and game.app.parade.band == start.band
  expect game.app.parade.crowd.people == start.crowd.people
}

test "rehearsing wins no ribbons" {
  var game = Game.at_morning_title()
  game.press("dzx")
  game.wait(180)
  expect game.app.parade.contest == App.new(:morning).parade.contest
}

test "she sets off in just the pose and the lane that she rehearsed" {
  start = App.new(:morning).parade
  pose = Pose {
    facing: start.pose.facing + 20,
    spin: :clockwise,
    is_left_open: true,
    is_right_open: true,
  }

  var game = Game.after_rehearsal()
  place = game.app.parade.dancer_tile()
  expect game.app.parade.pose == pose and place.y == start.dancer_tile().y - 1
  game.press("\r")
  expect game.app.stage == :marching
  expect game.app.parade.pose == pose and game.app.parade.dancer_tile() == place
}

test "T drops a rehearsal for the next sun's opening pose, and Q quits" {
  var game = Game.after_rehearsal()
  game.press("T")
  expect game.app.parade.sun == :midday and game.app.parade.lane == 0
  expect game.app.parade.pose == Pose { facing: App.new(:midday).parade.pose.facing, spin: :still }
  game.press("Q")
  expect game.session.has_quit()
}
