// Holds keys on very large terminals, and times the march by the clock. It takes a few minutes:
//
//     stet build && PROGRAM=tmp/main stet run slow/pace.stet
import /test/game { check_pace }

fn main() { check_pace(480, 135, [:s, :up], [30, 60]) }
