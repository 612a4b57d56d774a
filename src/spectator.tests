// Plays out spells of light and dark in turn, beginning with light. Each is a number of ticks.
fn after_spells(spells: [Int]) -> Spectator {
  var spectator = Spectator.new(:station), tick: Size = 0
  for index, length in spells {
    for _ in 0..length {
      spectator.watch(index % 2 == 0, Cheer { applause: 3, tick })
      tick += 1
    }
  }

  spectator
}

test "a flash gets its cheer once it has passed" {
  length = each(1..=5)
  expect after_spells([length]).cheer is none
  expect after_spells([length, 1]).cheer == Cheer { applause: 3, tick: length }
}

test "a glare gets a squint, and no cheer when it ends" {
  length = each(6, 7, 500)
  expect after_spells([length]).eyes is :squinting(_)
  expect after_spells([length, 500]).cheer is none
}

test "a squint has to wear off before a flash counts, and more light prolongs it" {
  expect after_spells([6, 49, 1, 1]).cheer is none
  expect after_spells([6, 49, 1, 49, 1, 1]).cheer is none
  expect after_spells([6, 50, 1, 1]).cheer is not none
}

test "a second flash gets nothing more, even after a squint" {
  expect after_spells([1, 1, 1, 1]).cheer == Cheer { applause: 3, tick: 1 }
  expect after_spells([1, 1, 9, 99, 1, 1]).cheer == Cheer { applause: 3, tick: 1 }
}
