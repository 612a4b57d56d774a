import ./city { Sun }
import ./costume { Mirror }
import ./dances { danced, follow, time_of }
import ./parade { Parade }
import ./spectator { Cheer, Spectator }

fn judge(parade: Parade, block: Block) -> Spectator { parade.crowd.people[judge_of(block)] }

// Each time that the ribbons of Station Row change, and what she then holds.
fn station_history(dance: Str) -> List<(Duration, List<Part>)> {
  var history = List<(Duration, List<Part>)>(), held = Parts {}
  _ = follow(:morning, dance, 1h, parade => {
    ribbons = parade.contest.card(:station).ribbons
    if ribbons != held { history.push((time_of(parade), ribbons.list())) }
    held = ribbons
  })

  history
}

test "each block's judge is one of its own spectators, and a parade begins with no ribbons" {
  expect Block.all.map(block => (judge_of(block).x, judge_of(block).y))
    == [(17, 69), (53, 59), (69, 47), (45, 37), (27, 17), (49, -5), (79, 5), (101, 23), (91, 49)]
  parade = Parade.new(each(Sun.all))
  expect Block.all.all(block => judge(parade, block).block == block)
  expect parade.contest.total() == 0
}

test "a glare on the judge wins nothing" {
  expect judge(danced(:morning, "", 3.1s), :station).eyes == :watching
  expect danced(:morning, "", 3.15s).contest.card(:station).flash.list() == [:cape]
  expect judge(danced(:morning, "", 3.35s), :station).eyes is :flashed(_)
  expect judge(danced(:morning, "", 3.4s), :station).eyes is :squinting(_)
  parade = follow(:morning, "", 1h, now => { expect now.contest.total() == 0 })
  expect parade.crowd.applause() == 0
}

test "each part's flash wins its own ribbon, though the judge only cheers for the first" {
  expect station_history(dances.three_ribbons)
    == [(3.45s, [:cape]), (4s, [:cape, :right_arm]), (5.75s, [:cape, :left_arm, :right_arm])]
  parade = danced(:morning, dances.three_ribbons)
  expect judge(parade, :station).cheer == Cheer { applause: 3, tick: 69 }
  expect (parade.crowd.applause(), parade.contest.total(), parade.delay()) == (247, 3, 0s)
}

test "the judge of another block cheers, but gives no ribbon" {
  parade = danced(:morning, dances.three_ribbons, 5.2s)
  expect judge(parade, :market).cheer == Cheer { applause: 5, tick: 104 }
  expect parade.block() == :station and parade.contest.card(:market).ribbons == Parts {}
}

test "a dazzle takes back the ribbons of the block that she's in" {
  expect danced(:morning, dances.three_lost, 10.75s).contest.total() == 3
  parade = danced(:morning, dances.three_lost, 10.8s)
  expect parade.block() == :station and parade.band.dazzled_count() > 0
  expect parade.contest.total() == 0
}

test "a block's ribbons are safe once she has left it" {
  dance = "{dances.three_ribbons}, a 9"
  expect danced(:morning, dance, 11.15s).block() == :station
  expect danced(:morning, dance, 11.2s).block() == :market
  expect danced(:morning, dance, 11.25s).band.dazzled_count() == 0
  parade = danced(:morning, dance, 11.3s)
  expect parade.band.dazzled_count() > 0 and parade.contest.total() == 3
}

test "a ribbon that was taken back can be won again, once the band can see" {
  dance = dances.won_again
  expect station_history(dance)[..3] == [(0.2s, [:cape]), (1.25s, []), (11.1s, [:cape])]
  for passed in [5.7s, 6.05s, 6.45s] {
    expect judge(danced(:morning, dance, passed - 50ms), :station).eyes is :flashed(_)
    expect judge(danced(:morning, dance, passed), :station).eyes == :watching
  }

  expect danced(:morning, dance, 7.2s).band.dazzled_count() > 0
  expect danced(:morning, dance, 7.25s).band.dazzled_count() == 0
}

test "backing up wins a missed ribbon only if she hadn't left its block" {
  // She enters Market Ave at 11.2 s. Either way, her left arm's flash passes at 11.35 s.
  (time, is_won) = each(("11.15", true), ("11.2", false))
  dance = "d 3, x 3.5, a 4, s 5, z 11, a 11, b {time}"
  expect danced(:morning, dance, 11.3s).contest.card(:station).flash.left_arm

  parade = danced(:morning, dance, 11.35s)
  expect judge(parade, :station).eyes == :watching and parade.band.dazzled_count() == 0
  expect parade.block() == :station and parade.is_in_settled_block() == not is_won
  expect parade.contest.card(:station).ribbons.left_arm == is_won
}

test "back in a block that she had left, a dazzle takes no ribbons from it or from the next" {
  // She has all of Station Row's and Market Ave's, and then whirls from step 15.
  dance = "d 3, x 3.5, a 4, z 5.5, d 10.5, b 16.5, b 16.5"
  parade = danced(:morning, dance, 20s)
  expect parade.block() == :station and parade.band.dazzled_count() > 0
  expect parade.contest.total() == 6
  expect station_history(dance).last() == (5.75s, [:cape, :left_arm, :right_arm])
}

test "a block that she backed out of is still open when she returns" {
  dance = "d 3, x 3.5, a 4, z 5.5, d 10.5, s 16.5, b 16.5, d 17, s 19, d 23"
  for (time, block, held) in [
    (16.55s, Block.station, 3),
    (17s, Block.market, 3),
    (18.5s, Block.market, 3),
    (18.55s, Block.market, 0),
    (26.9s, Block.market, 1),
  ] {
    parade = danced(:morning, dance, time)
    expect parade.block() == block and parade.contest.card(:market).ribbons.list().size == held
  }
}

// From the start of a morning's dance, the times of the ticks after which this is true.
fn times_when(dance: Str, until: Duration, is_so: fn(Parade) -> Bool) -> List<Duration> {
  var times = List<Duration>()
  _ = follow(:morning, dance, until, parade => {
    if is_so(parade) { times.push(time_of(parade)) }
  })

  times
}

fn has_light_on_band(parade: Parade) -> Bool {
  parade.beams().any(beam => parade.band.tiles(parade.step()).has(beam.target()))
}

test "a dazzle that's wearing off takes no ribbons from the block that she marches back into" {
  dance = "{dances.opening}, a 36.5, b 37"
  expect times_when(dance, 47.35s, has_light_on_band).last() == 40.3s
  expect danced(:morning, dance, 41.85s).is_in_settled_block()
  expect danced(:morning, dance, 41.9s).block() == :bakers
  expect times_when(dance, 47.35s, now => now.band.dazzled_count() > 0).last() == 42.75s
  for (time, held) in [
    (37s, 10),
    (41.9s, 10),
    (46.7s, 10),
    (46.75s, 11),
    (47.35s, 11),
    (47.4s, 9),
  ] {
    expect danced(:morning, dance, time).contest.total() == held
  }
}

test "backing up into a beam on the band costs no ribbons, and is otherwise like any dazzle" {
  dance = "{dances.opening}, b 29.3"
  lit = times_when(dance, 33s, has_light_on_band)
  expect (lit.first(), lit.last()) == (29.35s, 29.85s)
  expect danced(:morning, dance, 29.35s).band.groove() == 1
  expect times_when(dance, 33s, now => now.band.dazzled_count() > 0).last() == 32.3s

  parade = follow(:morning, dance, 1h, now => {
    expect time_of(now) < 29s or now.contest.total() == 9
    expect now.contest.news?.change is not some(:lost(_))
  })

  expect (parade.crowd.applause(), parade.contest.total(), parade.delay()) == (588, 9, 9.7s)
}

test "light that's still on the band two seconds after a back-up takes her ribbons" {
  dance = "{dances.opening}, b 29.3, a 29.6, s 30.5"
  lit = times_when(dance, 35s, has_light_on_band)
  expect (lit.first(), lit.last()) == (29.35s, 33.9s)
  expect danced(:morning, dance, 31.3s).contest.total() == 9
  expect danced(:morning, dance, 31.35s).contest.total() == 6
  parade = danced(:morning, dance)
  expect (parade.crowd.applause(), parade.contest.total()) == (590, 6)
}

test "her ribbons are safe for two seconds after a back-up, which a second one starts afresh" {
  (back_ups, last_safe) = each(("b 9", 11s), ("b 9, b 10", 12s))
  dance = "{dances.three_lost}, {back_ups}"
  expect danced(:morning, dance, last_safe).contest.total() == 3
  expect danced(:morning, dance, last_safe + 50ms).contest.total() == 0
}

test "a b that does nothing doesn't keep her ribbons safe for two seconds" {
  dance = "b 1, b 2, b 3, d 6, x 6.5, a 7, z 8.5, b 13"
  expect danced(:morning, dance, 13.75s).contest.total() == 3
  expect danced(:morning, dance, 13.8s).contest.total() == 0
}

test "all 27 ribbons can be won under each sun" {
  (sun, applause) = each((Sun.morning, 1250), (Sun.midday, 794), (Sun.evening, 896))
  parade = danced(sun, dances.perfect(sun))
  expect (parade.crowd.applause(), parade.contest.total(), parade.delay()) == (applause, 27, 0s)
}

// One tick, in which these parts' beams end on Market Ave's judge.
data Exposure { parts: List<Part> = [], ruling: Ruling = :may_win(:market) }

fn ribbons_after(exposures: [Exposure]) -> List<Part> {
  var contest = Contest.new(), crowd = Crowd.new()
  end = judge_of(:market).center()
  for exposure in exposures {
    beams = exposure.parts.map(part => {
      Beam { mirror: Mirror { part, at: end, facing: 0 }, bearing: 0, length: 0, end }
    })

    crowd.watch(beams.map(beam => beam.target()), Cheer { applause: 1, tick: 0 })
    contest.watch(beams, crowd, exposure.ruling)
  }

  contest.card(:market).ribbons.list()
}

test "a flash wins for every part that touched the judge, together or in turn, once it passes" {
  flash = [Exposure { parts: [:left_arm] }, Exposure { parts: [:cape, :right_arm] }]
  expect ribbons_after(flash) == []
  expect ribbons_after(flash + [Exposure {}]) == [:cape, :left_arm, :right_arm]
}

test "parts that take turns can add up to a glare, and light during the squint wins nothing" {
  glare =
    List.filled(3, Exposure { parts: [:cape] }) + List.filled(3, Exposure { parts: [:left_arm] })
  flash = [Exposure { parts: [:right_arm] }, Exposure {}]
  expect ribbons_after(glare + List.filled(49, Exposure {}) + flash) == []
  expect ribbons_after(glare + List.filled(50, Exposure {}) + flash) == [:right_arm]
}

test "where she is, and whether the band can see, only matter as the flash passes" {
  lit = Exposure { parts: [:cape] }
  expect ribbons_after([Exposure { ..lit, ruling: :may_win(:station) }, Exposure {}]) == [:cape]
  dazzled = each(Ruling.keeps, Ruling.loses(:market))
  expect ribbons_after([Exposure { ..lit, ruling: dazzled }, Exposure {}]) == [:cape]

  // A flash that was wasted isn't kept for later.
  wasted = each(
    Exposure { ruling: :may_win(:station) },
    Exposure { ruling: :may_win(:chapel) },
    Exposure { ruling: dazzled },
  )
  expect ribbons_after([lit, wasted, Exposure {}]) == []
}
