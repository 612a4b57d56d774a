// Holds a key on a large terminal, and times the march by the clock.
//
// Scripts get a development build, which draws about four times slower than a real one. So this
// terminal has a quarter of the cells of 480 by 135, which slow/pace.stet tries.
import ./game { check_pace }

fn main() { check_pace(240, 68, [:s, :up], [60]) }
