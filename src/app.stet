// Which screen the player is on, and the parade behind it.
import ./city { Sun }
import ./crowd { is_fresh, keeps_cheers }
import ./parade { Parade }

pub type Stage = rehearsing | marching | paused | finished

pub type App { pub readonly stage: Stage = :rehearsing, pub parade: Parade }

pub fn App.new(sun: Sun) -> App {
  claim is_new_visit(result, sun)

  App { parade: Parade.new(sun) }
}

spec fn is_new_visit(app: App, sun: Sun) -> Bool {
  app.stage is :rehearsing
    and app.parade.sun == sun
    and app.parade.progress == 0
    and is_fresh(app.parade.crowd)
}

pub fn App.tick(edit self) {
  claim keeps_cheers((old @parade).crowd, @parade.crowd)

  // A march goes forward until it's over, and the map comes just then. Nothing else moves it.
  claim if old @stage is :marching {
    if @parade.is_over() {
      @stage is :finished
    } else {
      @stage is :marching and @parade.progress > (old @parade).progress
    }
  } else {
    @stage == old @stage
      and @parade.progress == (old @parade).progress
      and identical(@parade.crowd, (old @parade).crowd)
  }

  match @stage {
    // She can try her moves before the start, and nobody is watching yet.
    :rehearsing => @parade.pose.tick()
    :marching => {
      @parade.tick()
      if @parade.is_over() { @stage = :finished }
    }
    :paused | :finished => {}
  }
}

// Goes on to whatever comes next. After the map, that's a new visit with a fresh crowd.
pub fn App.proceed(edit self) {
  // Pausing and carrying on can't give anyone a second cheer.
  claim old @stage is :finished or identical(@parade, old @parade)

  // It always goes on, and never skips to the map.
  claim match old @stage {
    :rehearsing | :paused => @stage is :marching
    :marching => @stage is :paused
    :finished => is_new_visit(self, (old @parade).sun)
  }

  match @stage {
    :rehearsing | :paused => @stage = :marching
    :marching => @stage = :paused
    :finished => @restart()
  }
}

pub fn App.restart(edit self) {
  claim is_new_visit(self, (old @parade).sun)

  self = App.new(@parade.sun)
}

pub fn App.choose_next_sun(edit self) {
  self = App.new(Sun.all[(Int(@parade.sun) + 1) % Sun.all.size])
}
