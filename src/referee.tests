// A referee watches whole parades, danced at random, and works out from the rules in plain words
// who should have cheered and how far the march should have got.
import ./city { Sun }
import ./costume { Spin }
import ./geometry { Tile }
import ./parade { Parade }
import ./route { Heading }
import ./tally

type Move = spin(Spin) | step(Heading) | left_arm | right_arm

// A move, and how many ticks pass before the next.
data Beat { move: Move, rest: u8 }

fn perform(edit parade: Parade, move: Move) {
  match move {
    :spin(spin) => parade.pose.spin = spin
    :step(heading) => parade.sidestep(heading)
    :left_arm => parade.pose.is_left_open = not parade.pose.is_left_open
    :right_arm => parade.pose.is_right_open = not parade.pose.is_right_open
  }
}

// An unbroken run of ticks with light on one face.
data Spell { first: Int, last: Int }

type Referee {
  spells: Map<Tile, List<Spell>> = Map(),
  // The last tick on which each drummer was hit.
  last_hit: Map<Int, Int> = Map(),
  progress: Int = 0,
}

// Looks at the parade just after a tick.
fn Referee.observe(edit self, parade: Parade) {
  now = parade.ticks
  dazzled = @last_hit.count((_, tick) => now - tick <= 50)
  @progress = min(@progress + 8 - dazzled, 288 * 56)
  expect parade.progress == @progress

  drummers = parade.band.tiles(parade.step())
  for beam in parade.beams() {
    target = beam.target()
    if drummers.find(target) is some(drummer) {
      @last_hit[drummer] = now
    } else if parade.crowd.people.has(target) {
      @note_light(target, now)
    } else {
      expect city.ground(target) is :building(_)
    }
  }
}

fn Referee.note_light(edit self, face: Tile, now: Int) {
  edit spells = @spells.get_or_insert(face, [])
  if spells.last() is some(spell) and spell.last >= now - 1 {
    spells[spells.size - 1].last = now
  } else {
    spells.push(Spell { first: now, last: now })
  }
}

// The tick after the first short spell that fell on rested eyes, if the parade lasted that long.
fn cheer_tick(spells: [Spell], last_tick: Int) -> Int? {
  var rested_at = 0
  for spell in spells {
    is_flash = spell.first >= rested_at and spell.last - spell.first + 1 < 6
    if is_flash and spell.last < last_tick { return spell.last + 1 }
    rested_at = spell.last + 51
  }

  none
}

// Repeats the routine until the parade is over.
fn judge(sun: Sun, routine: [Beat]) -> Parade {
  var parade = Parade.new(sun), referee = Referee {}
  while not parade.is_over() {
    for beat in routine {
      perform(edit parade, beat.move)
      for _ in 0..=beat.rest {
        if parade.is_over() { break }
        parade.tick()
        referee.observe(parade)
      }
    }
  }

  var cheers = List.filled(9, 0)
  for face, person in parade.crowd.people {
    expected = if referee.spells.get(face) is some(spells) {
      cheer_tick(spells, parade.ticks)
    } else {
      none
    }

    expect person.cheer.map(cheer => Int(cheer.tick)) == expected
    if expected is not none {
      expect 1 <= person.applause() <= 7
      cheers[Int(person.block)] += 1
    }
  }

  expect tally.by_block(parade.crowd.people.values()).map(block => block.cheers) == cheers
  parade
}

test "a busy routine gets just the cheers and the pace that the referee expects" {
  routine = [
    Beat { move: :spin(:clockwise), rest: 30 },
    Beat { move: :left_arm, rest: 3 },
    Beat { move: :step(:north), rest: 0 },
    Beat { move: :spin(:still), rest: 8 },
    Beat { move: :step(:west), rest: 0 },
    Beat { move: :spin(:counterclockwise), rest: 17 },
    Beat { move: :right_arm, rest: 2 },
  ]
  parade = judge(each(Sun.all), routine)
  expect parade.crowd.applause() > 200 and parade.delay() > 0s
}

test "so does any other routine" (sun: Sun, opening: Beat, rest: List<Beat>) {
  set_time_limit(120s)
  _ = judge(sun, [opening] + rest)
}
