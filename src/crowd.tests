test "every block has forty spectators, who stand on its sidewalks" {
  crowd = Crowd.new()
  for block in Block.all {
    expect crowd.people.count((_, person) => person.block == block) == 40
  }

  for tile, person in crowd.people {
    expect city.ground(tile) == :sidewalk
    middle = route.center_line(Int(person.block) * block_length + block_length / 2)
    expect (tile.x - middle.x).abs() <= 11 and (tile.y - middle.y).abs() <= 11
  }
}

test "only those who were lit cheer, and two beams on one face are one flash" {
  var crowd = Crowd.new()
  tiles = crowd.people.keys()
  crowd.watch([tiles[0], tiles[0], tiles[7]], Cheer { applause: 3, tick: 0 })
  crowd.watch([], Cheer { applause: 2, tick: 1 })
  expect crowd.people.count((_, person) => person.cheer is not none) == 2
  expect crowd.people[tiles[7]].applause() == 2 and crowd.applause() == 4
}
