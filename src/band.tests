import ./city

test "the band keeps to the road, and nobody treads on anybody at a corner" {
  band = Band.new()
  for step in 0..=route.last_step {
    tiles = band.tiles(step)
    expect Set.of(tiles).size == 5 and tiles.all(tile => city.ground(tile) == :road)
    for lane in -2..=2 { expect not tiles.has(route.place(step, lane)) }
  }
}

test "one touch of light dazzles one drummer, for fifty ticks" {
  var band = Band.new()
  band.watch([Tile { x: 4, y: 64 }], 10)
  expect band.drummers.filter(drummer => drummer.is_dazzled()).map(drummer => drummer.post)
    == [:front_middle]
  for _ in 0..49 { band.watch([], 10) }
  expect band.dazzled_count() == 1
  band.watch([], 10)
  expect band.dazzled_count() == 0
}

test "a dazzle drops the groove to one, and it climbs back once everyone can see" {
  var band = Band.new(), grooves = List<Int>()
  expect band.groove() == 7
  band.watch([Tile { x: 4, y: 64 }], 10)
  for _ in 0..49 { band.watch([], 10) }
  for _ in 0..8 {
    grooves.push(band.groove())
    for _ in 0..30 { band.watch([], 10) }
  }

  expect grooves == [1, 2, 3, 4, 5, 6, 7, 7]
}
