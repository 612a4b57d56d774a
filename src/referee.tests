// A referee watches whole parades, danced at random, and works out from the rules in plain words
// where the light should have gone, who should have cheered, which ribbons she should hold and how
// far the march should have got.
import ./city { Sun }
import ./contest
import ./costume { Mirror, Part, Pose }
import ./dances { DanceKey }
import ./geometry { Dot, Tile }
import ./parade { Parade, tick_length }
import ./route { Block }
import ./tally { Tally }

// A key, and how many ticks she rests for after the one that follows it.
data Beat { key: DanceKey, rest: u8 }

// An unbroken run of ticks with light on one face, and the parts that threw it.
data Spell { first: Int, last: Int, parts: Set<Part> = Set() }

type Referee {
  sun: Sun,
  // Where the spectators stood before the start.
  faces: Set<Tile>,
  spells: Map<Tile, List<Spell>> = Map(),
  // The last tick on which each drummer was hit.
  last_hit: Map<Int, Int> = Map(),
  // What a cheer would be worth on each tick.
  worth: Map<Int, Int> = Map(),
  progress: Int = 0,
  back_ups: Int = 0,
  // The last tick of the two seconds after her latest back-up.
  safe_until: Int = 0,
  blocks_entered: Set<Int> = Set(),
  ribbons: Set<(Block, Part)> = Set(),
}

// How many steps behind the dancer each drummer is, and in which lane.
const ranks = [(6, -2), (6, 0), (6, 2), (8, -1), (8, 1)]

// She may go back 16 steps, or else to the start, three times. At the start it doesn't count.
fn Referee.note_back_up(edit self, now: Int) {
  if @back_ups < 3 and @progress > 0 {
    @back_ups += 1
    @safe_until = now + 40
    @progress -= min(@progress, 16 * 56)
  }
}

// Looks at the parade just after a tick.
fn Referee.observe(edit self, parade: Parade) {
  now = parade.ticks
  dazzled = @last_hit.count((_, tick) => now - tick <= 50)
  @progress = min(@progress + 8 - dazzled, 288 * 56)
  expect parade.progress == @progress and parade.back_ups_left == 3 - @back_ups

  step = @progress / 56
  drummers = ranks.map(((behind, lane)) => route.place(step - behind, lane))
  hits = parade.pose.mirrors(route.place(step, parade.lane))
    .filter_map(mirror => @follow_light(mirror, drummers).map(target => (mirror.part, target)))
  targets = hits.map(((_, target)) => target)

  // These are the beams that the screen is about to show.
  expect parade.beams().map(beam => beam.target()) == targets

  for (part, target) in hits {
    if drummers.find(target) is some(drummer) { @last_hit[drummer] = now }
    if @faces.has(target) { @note_light(target, part, now) }
  }

  @worth[now] = targets.size.clamp(1, @groove(now))

  // Once she has been in the next block, this one's ribbons are settled.
  here = min(step / 32, 8)
  @blocks_entered.add(here)
  if not @blocks_entered.has(here + 1) { @award_ribbons(Block.all[here], now) }
  expect parade.contest.total() == @ribbons.size
  for (block, part) in @ribbons { expect parade.contest.card(block).ribbons.has(part) }
}

fn Referee.award_ribbons(edit self, here: Block, now: Int) {
  if now > @safe_until and @last_hit.any((_, tick) => tick == now) {
    @ribbons.retain(((block, _)) => block != here)
  }

  if @last_hit.any((_, tick) => now - tick < 50) { return }

  var rested_at = 0
  for spell in (@spells.get(contest.judge_of(here)) else return) {
    if spell.first < rested_at or spell.last - spell.first + 1 >= 6 {
      rested_at = spell.last + 51
    } else if spell.last == now - 1 {
      for part in spell.parts { @ribbons.add((here, part)) }
    }
  }
}

// It's 1 until the last drummer can see, and then climbs by one every 30 ticks.
fn Referee.groove(self, now: Int) -> Int {
  latest = @last_hit.values().max() else return 7
  min(1 + max(now - latest - 49, 0) / 30, 7)
}

// Returns the tile that a panel lights, if it throws any light.
fn Referee.follow_light(self, mirror: Mirror, drummers: [Tile]) -> Tile? {
  is_facing_sun = F64(mirror.facing - @sun.bearing).to_radians().cos() > 0.001
  if not is_facing_sun or city.is_in_shadow(@sun, mirror.at.tile()) { return none }
  if drummers.has(mirror.at.tile()) { return none }

  bearing = (2 * mirror.facing - @sun.bearing).floor_mod(360)
  var last = mirror.at
  for distance in 0..1000 {
    next = mirror.at.toward(bearing, distance)
    if next.tile() != last.tile() or distance == 0 {
      cut = mirror.at.corner_cut(bearing, distance)?.tile()
      if cut is some(corner) and @is_taken(corner, drummers) { return corner }

      sides = [Dot { ..last, x: next.x }, Dot { ..last, y: next.y }]
      if distance > 0 and sides.all(side => @is_taken(side.tile(), drummers)) {
        return sides[0].tile()
      }

      if @is_taken(next.tile(), drummers) { return next.tile() }
    }

    last = next
  }

  panic("no street is that long")
}

fn Referee.is_taken(self, tile: Tile, drummers: [Tile]) -> Bool {
  @faces.has(tile) or drummers.has(tile) or city.ground(tile) is :building(_)
}

fn Referee.note_light(edit self, face: Tile, part: Part, now: Int) {
  edit spells = @spells.get_or_insert(face, [])
  if spells.last() is some(spell) and spell.last >= now - 1 {
    spells[spells.size - 1].last = now
  } else {
    spells.push(Spell { first: now, last: now })
  }

  spells[spells.size - 1].parts.add(part)
}

// The tick after the first short spell that fell on rested eyes, if the parade lasted that long.
fn cheer_tick(spells: [Spell], last_tick: Int) -> Int? {
  var rested_at = 0
  for spell in spells {
    is_flash = spell.first >= rested_at and spell.last - spell.first + 1 < 6
    if is_flash and spell.last < last_tick { return spell.last + 1 }
    rested_at = spell.last + 51
  }

  none
}

// Repeats the routine until the parade is over, with the referee watching.
fn refereed(sun: Sun, routine: [Beat]) -> Parade {
  var parade = Parade.new(sun)
  var referee = Referee { sun, faces: Set.of(parade.crowd.people.keys()) }
  while not parade.is_over() {
    for beat in routine {
      if parade.is_over() { break }
      dances.perform(edit parade, beat.key)
      if beat.key is :b { referee.note_back_up(parade.ticks) }
      for _ in 0..=beat.rest {
        if parade.is_over() { break }
        parade.tick()
        referee.observe(parade)
      }
    }
  }

  var tallies = List.filled(9, Tally {})
  for face, person in parade.crowd.people {
    expected = if referee.spells.get(face) is some(spells) {
      cheer_tick(spells, parade.ticks)
    } else {
      none
    }

    expect person.cheer.map(cheer => Int(cheer.tick)) == expected
    if expected is some(tick) {
      expect person.applause() == referee.worth[tick]
      tallies[Int(person.block)].applause += referee.worth[tick]
      tallies[Int(person.block)].cheers += 1
    }
  }

  expect tally.by_block(parade.crowd.people.values()) == tallies
  parade
}

test "a busy routine gets just the light, the cheers and the pace that the referee expects" {
  routine = [
    Beat { key: :d, rest: 30 },
    Beat { key: :z, rest: 3 },
    Beat { key: :up, rest: 0 },
    Beat { key: :s, rest: 8 },
    Beat { key: :left, rest: 0 },
    Beat { key: :a, rest: 17 },
    Beat { key: :x, rest: 2 },
  ]
  parade = refereed(each(Sun.all), routine)
  expect parade.crowd.applause() > 200 and parade.delay() > 0s
}

test "the referee agrees when she rocks with both arms open, which wins some of the ribbons" {
  rest = each(u8(9), u8(19), u8(29))
  rocking = [Beat { key: :a, rest }, Beat { key: :d, rest }]
  arms = [Beat { key: :z, rest: 0 }, Beat { key: :x, rest: 0 }]
  parade = refereed(each(Sun.all), arms + List.filled(200, rocking).flat_map(beats => beats))
  expect 0 < parade.contest.total() < 27
}

test "the referee agrees when she rocks the cape and backs up, round a corner or by more than a block" {
  rocking = [Beat { key: :a, rest: 19 }, Beat { key: :d, rest: 19 }]
  arms = [Beat { key: :z, rest: 0 }, Beat { key: :x, rest: 0 }]
  before = List.filled(each(7, 13), rocking).flat_map(beats => beats)
  after = List.filled(200, rocking).flat_map(beats => beats)
  parade =
    refereed(each(Sun.all), arms + before + List.filled(4, Beat { key: :b, rest: 0 }) + after)
  expect parade.back_ups_left == 0
}

test "the referee agrees with any routine" (sun: Sun, opening: Beat, rest: List<Beat>) {
  set_time_limit(120s)
  _ = refereed(sun, [opening] + rest)
}

// A perfect dance's first ticks. Random routines seldom hold any ribbons to lose.
fn perfect_start(sun: Sun, ticks: Int) -> List<Beat> {
  var beats = List<Beat>(), key = DanceKey.s, since = 0
  for press in dances.presses(dances.perfect(sun), until: tick_length * ticks) {
    tick = press.at / tick_length
    beats.push(Beat { key, rest: u8(tick - since - 1) })
    (key, since) = (press.key, tick)
  }

  beats + [Beat { key, rest: u8(ticks - since - 1) }]
}

// A perfect dance lasts 2,016 ticks.
type Tick = Int where 1 <= it < 2016

test "the referee agrees when she backs up anywhere in a perfect dance, whatever follows" (
  sun: Sun,
  tick: Tick,
  rest: u8,
  next: List<Beat>,
) {
  set_time_limit(120s)
  _ = refereed(sun, perfect_start(sun, tick) + [Beat { key: :b, rest }] + next)
}

test "the referee agrees when she backs up early in each block, and whirls" {
  set_time_limit(120s)
  start = perfect_start(:morning, 224 * each(1..9) + 68)
  whirl = Beat { key: each(DanceKey.d, DanceKey.a), rest: 255 }
  _ = refereed(:morning, start + [Beat { key: :b, rest: 0 }, whirl])
}

test "the referee agrees when she backs up late in each block, and again soon after" {
  set_time_limit(120s)
  start = perfect_start(:morning, 224 * each(1..=9) - 10)
  _ = refereed(
    :morning,
    start + [
      Beat { key: :b, rest: 0 },
      Beat { key: :d, rest: each(u8(20), u8(100)) },
      Beat { key: :b, rest: 255 },
    ],
  )
}

test "the referee agrees when she tries to back up at the very start, or with none left" {
  rest = each(u8(0), u8(20))
  spent = List.filled(each(0, 3), Beat { key: :b, rest })
  _ = refereed(:morning, spent + [Beat { key: :b, rest: 0 }, Beat { key: :d, rest: 59 }])
}

test "a pose that's held all the way wins no cheer at all" (sun: Sun, pose: Pose) {
  set_time_limit(120s)
  var parade = Parade.new(sun)
  parade.pose = Pose { ..pose, spin: :still }
  while not parade.is_over() { parade.tick() }
  expect parade.crowd.people.all((_, person) => person.cheer is none)
}
