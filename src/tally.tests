import ./spectator { Cheer }

fn fan(block: Block, applause: Size) -> Spectator {
  var person = Spectator.new(block)
  for is_lit in [true, false] { person.watch(is_lit, Cheer { applause, tick: 0 }) }
  person
}

test "each cheer goes to its spectator's block" {
  tallies = by_block([fan(:pier, 7), fan(:station, 2), Spectator.new(:market), fan(:station, 3)])
  expect tallies[0] == Tally { applause: 5, cheers: 2 }
  expect tallies[8] == Tally { applause: 7, cheers: 1 }
  expect tallies[1..8].all(tally => tally == Tally {})
}
