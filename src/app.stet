// Which screen the player is on, and the parade behind it.
import ./book { Score }
import ./city { Sun }
import ./contest
import ./crowd { is_fresh, keeps_cheers }
import ./parade { Parade }
import ./records { Standing }

// The map shows in the last two. While it's `just_finished`, the player can't leave it.
pub type Stage = rehearsing | marching | paused | just_finished | finished

pub type App {
  pub readonly stage: Stage = :rehearsing,
  pub parade: Parade,
  // This sun's records, for the title or the map. It's none until the book has been consulted.
  pub readonly standing: Standing? = none,
  // How long the map was kept waiting for the book.
  pub readonly time_to_save: Duration = 0s,
}

pub fn App.new(sun: Sun) -> App {
  claim is_new_visit(result, sun)

  App { parade: Parade.new(sun) }
}

// The 3 is the rule's own number, so that a slip in the parade's constant fails the proof.
spec fn is_new_visit(app: App, sun: Sun) -> Bool {
  app.stage is :rehearsing
    and app.parade.sun == sun
    and app.parade.progress == 0
    and app.parade.back_ups_left == 3
    and is_fresh(app.parade.crowd)
    and contest.is_blank(app.parade.contest)
}

pub fn App.tick(edit self) {
  claim keeps_cheers((old @parade).crowd, @parade.crowd)

  // A march goes forward until it's over, and the map comes just then. Nothing else moves it.
  claim if old @stage is :marching {
    if @parade.is_over() {
      @stage is :just_finished
    } else {
      @stage is :marching and @parade.progress > (old @parade).progress
    }
  } else {
    @stage == old @stage
      and @parade.progress == (old @parade).progress
      and identical(@parade.crowd, (old @parade).crowd)
      and identical(@parade.contest, (old @parade).contest)
  }

  match @stage {
    // She can try her moves before the start, and nobody is watching yet.
    :rehearsing => @parade.pose.tick()
    :marching => {
      @parade.tick()
      if @parade.is_over() { (@stage, @standing) = (:just_finished, none) }
    }
    :paused | :just_finished | :finished => {}
  }
}

// Looks up the records once for each title, and enters a finished parade once for each map.
pub fn App.consult_book(edit self, file: Path?) {
  claim identical(@parade, old @parade) and @stage == old @stage

  // Only a finished parade goes in the book, with its own score, and under its own sun.
  claim before records.enter(_, sun, score) {
    old @stage is :just_finished
      and sun == (old @parade).sun
      and score.applause == (old @parade).crowd.applause()
      and score.ribbons == (old @parade).contest.total()
  }

  if @standing is not none { return }
  if @stage is :rehearsing {
    @standing = records.look_up(file, @parade.sun)
  } else if @stage is :just_finished {
    started = Clock.monotonic()
    score = Score { applause: @parade.crowd.applause(), ribbons: @parade.contest.total() }
    @standing = records.enter(file, @parade.sun, score)
    @time_to_save = Clock.monotonic() - started
  }
}

// Lets the player leave the map, which stays as it is until then.
pub fn App.release_map(edit self) {
  claim identical(@parade, old @parade)
  claim @stage == if old @stage is :just_finished { :finished } else { old @stage }

  if @stage is :just_finished { @stage = :finished }
}

// Goes on to whatever comes next. After the map, that's a new visit with a fresh crowd.
pub fn App.proceed(edit self) {
  // Pausing and carrying on can't give anyone a second cheer.
  claim old @stage is :finished or identical(@parade, old @parade)

  // It never skips to the map, and always goes on, unless the map has only just appeared.
  claim match old @stage {
    :rehearsing | :paused => @stage is :marching
    :marching => @stage is :paused
    :just_finished => @stage is :just_finished
    :finished => is_new_visit(self, (old @parade).sun)
  }

  match @stage {
    :rehearsing | :paused => @stage = :marching
    :marching => @stage = :paused
    :just_finished => {}
    :finished => @restart()
  }
}

// She can only back up in a pause, which goes on afterward.
pub fn App.back_up(edit self) {
  claim @stage == old @stage
  claim @stage is :paused or identical(self, old self)

  // The 16 is the rule's own number, so that a slip in the parade's constant fails the proof.
  claim if @stage is :paused and (old @parade).back_ups_left > 0 {
    @parade.step() == max((old @parade).step() - 16, 0)
  }

  if @stage is :paused { @parade.back_up() }
}

pub fn App.restart(edit self) {
  claim is_new_visit(self, (old @parade).sun)

  self = App.new(@parade.sun)
}

pub fn App.choose_next_sun(edit self) {
  self = App.new(Sun.all[(Int(@parade.sun) + 1) % Sun.all.size])
}
