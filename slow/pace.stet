// Holds keys on very large terminals, and times the march by the clock. It takes a few minutes:
//
//     stet build && PROGRAM=tmp/main stet run slow/pace.stet
import /test/game { HeldKey, check_pace }

fn main() {
  check_pace(480, 135, HeldKey.all, [30, 60])
  check_pace(960, 270, HeldKey.all, [60])
}
