// Which screen the player is on, and the parade behind it.
import ./city { Sun }
import ./parade { Parade }

pub type Stage = rehearsing | marching | paused | finished

pub type App { pub readonly stage: Stage = :rehearsing, pub parade: Parade }

pub fn App.new(sun: Sun) -> App { App { parade: Parade.new(sun) } }

pub fn App.tick(edit self) {
  match @stage {
    // She can try her moves before the start, and nobody is watching yet.
    :rehearsing => @parade.pose.tick()
    :marching => {
      @parade.tick()
      if @parade.is_over() { @stage = :finished }
    }
    :paused | :finished => {}
  }
}

// Goes on to whatever comes next. After the map, that's a new visit with a fresh crowd.
pub fn App.proceed(edit self) {
  match @stage {
    :rehearsing | :paused => @stage = :marching
    :marching => @stage = :paused
    :finished => @restart()
  }
}

pub fn App.restart(edit self) { self = App.new(@parade.sun) }

pub fn App.choose_next_sun(edit self) {
  self = App.new(Sun.all[(Int(@parade.sun) + 1) % Sun.all.size])
}
