// One visit of the parade, which goes forward a tick at a time.
import ./band { Band }
import ./city { Sun }
import ./contest { Contest, Ruling, is_judged }
import ./costume { Mirror, Part, Pose }
import ./crowd { Crowd, is_fresh, keeps_cheers }
import ./geometry { Bearing, Tile, turned }
import ./light { Beam, Scene }
import ./route { Block, Heading, Lane }
import ./spectator { Cheer, reacts }

pub const tick_length = 50ms

// Progress is counted in fractions of a step, so that the pace can vary.
const progress_per_step = 56
const full_pace = 8
const finish_line = route.last_step * progress_per_step

// The claims write out 16, 3 and 40 where the code uses the next three constants. That's on
// purpose, so that a slip in a constant fails the proof.
const back_up_steps = 16
const back_ups_per_parade = 3

// No ribbons are taken back for this long after a back-up, which may land a beam on the band.
const grace_ticks = 40

pub type Parade {
  pub readonly sun: Sun,
  pub readonly ticks: Size = 0,
  pub readonly progress: Int = 0,
  // The most progress that she has made, which is more than she has now if she has backed up.
  furthest: Int = 0,
  pub readonly back_ups_left: Size = back_ups_per_parade,
  // The last tick of the grace from her latest back-up.
  grace_until: Int = 0,
  pub readonly lane: Lane = 0,
  pub pose: Pose,
  pub readonly crowd: Crowd,
  pub readonly band: Band,
  pub readonly contest: Contest,
}
  claim 0 <= @progress <= @furthest <= finish_line
  claim @back_ups_left <= 3

  // Until she backs up, she's never on old ground, so never in a block that's settled.
  claim @back_ups_left < 3 or @progress == @furthest

  // Whatever the player does, nobody cheers twice.
  claim every method { keeps_cheers(old @crowd, @crowd) }

  // She can't lose ground without using up a back-up, and she never gets one back.
  claim every method { @back_ups_left <= old @back_ups_left }
  claim every method {
    @progress >= old @progress or @back_ups_left < old @back_ups_left
  }

  // She gets 40 ticks of grace from each back-up that counts, and none in any other way.
  claim @back_ups_left < 3 or @grace_until == 0
  claim every method {
    @grace_until == if @back_ups_left < old @back_ups_left { @ticks + 40 } else { old @grace_until }
  }

  // Nothing changes the ribbons of a block that she has ever marched out of, wherever she is now.
  claim every method { @furthest == max(old @furthest, @progress) }
  claim every method {
    every block: Block {
      if (Int(block) + 1) * city.block_length <= @furthest / progress_per_step and block != :pier {
        @contest.card(block).ribbons == (old @contest).card(block).ribbons
      }
    }
  }

pub fn Parade.new(sun: Sun) -> Parade {
  claim result.sun == sun and result.progress == 0 and is_fresh(result.crowd)
  claim contest.is_blank(result.contest) and result.back_ups_left == 3

  Parade {
    sun,
    pose: Pose { facing: opening_facing(sun) },
    crowd: Crowd.new(),
    band: Band.new(),
    contest: Contest.new(),
  }
}

// The middle of the cape starts by throwing its beam ahead and to the right, so that she can open
// either arm without dazzling the band.
fn opening_facing(sun: Sun) -> Bearing {
  first_beam = 125
  turned((sun.bearing + first_beam) / 2, 180)
}

// The dancer's place on the route.
pub fn Parade.step(self) -> Int { @progress / progress_per_step }

pub fn Parade.block(self) -> Block { route.block_at(@step()) }

// Whether she has backed into a block that she had left, whose ribbons can't change any more.
pub fn Parade.is_in_settled_block(self) -> Bool {
  claim result
    == (@block() != :pier
      and (Int(@block()) + 1) * city.block_length <= @furthest / progress_per_step)

  @block() != route.block_at(@furthest / progress_per_step)
}

pub fn Parade.dancer_tile(self) -> Tile { route.place(@step(), @lane) }

pub fn Parade.is_over(self) -> Bool { @progress == finish_line }

// How far behind its timetable the march has fallen, by slowing down or by backing up.
pub fn Parade.delay(self) -> Duration { tick_length * (@ticks - @progress / full_pace) }

pub fn Parade.mirrors(self) -> List<Mirror> { @pose.mirrors(@dancer_tile()) }

fn Parade.scene(self) -> Scene {
  // The light meets the whole crowd and the whole band, where they are now.
  claim result.sun == @sun and identical(result.crowd, @crowd)
  claim result.drummers == @band.drummers.map(drummer => drummer.tile(@step()))

  Scene { sun: @sun, crowd: @crowd, drummers: @band.tiles(@step()) }
}

pub fn Parade.beams(self) -> List<Beam> {
  claim every beam in result {
    @mirrors().has(beam.mirror) and light.is_true_beam(@scene(), beam)
  }

  // No panel that catches the sun goes without its beam, unless a drummer covers it.
  claim every mirror in @mirrors() {
    city.is_in_shadow(@sun, mirror.at.tile())
      or light.is_covered(@scene(), mirror)
      or geometry.reflect(@sun.bearing, mirror.facing) is none
      or any beam in result { beam.mirror == mirror }
  }

  scene = @scene()
  @mirrors().filter_map(mirror => scene.beam_from(mirror))
}

// Steps across the street. Nothing happens at the outside lane, or if `toward` is along the street.
pub fn Parade.sidestep(edit self, toward: Heading) {
  claim identical(self, Parade { ..old self, lane: @lane })

  // Headings are listed clockwise, so the next one is to the marchers' right.
  claim match (Int(toward) - Int(route.block_at(@step()).heading)).floor_mod(4) {
    1 => @lane == min(old @lane + 1, 2)
    3 => @lane == max(old @lane - 1, -2)
    else => @lane == old @lane
  }

  ahead = route.block_at(@step()).heading
  to_the_right = ahead.dx * toward.dy - ahead.dy * toward.dx
  @lane = Lane.of(@lane + to_the_right) else return
}

// Moves her and the band back along the route. No time passes, so nobody reacts.
pub fn Parade.back_up(edit self) {
  claim if old @back_ups_left == 0 or old @progress == 0 {
    identical(self, old self)
  } else {
    @step() == max((old self).step() - 16, 0) and @back_ups_left == old @back_ups_left - 1
  }

  // Her pose, her lane, the clock, the crowd, the band and the ribbons stay as they are.
  claim identical(self, Parade {
    ..old self,
    progress: @progress,
    back_ups_left: @back_ups_left,
    grace_until: @grace_until,
  })

  if @back_ups_left == 0 or @progress == 0 { return }
  @back_ups_left -= 1
  @grace_until = @ticks + grace_ticks
  @progress = max(@progress - back_up_steps * progress_per_step, 0)
}

// Each dazzled drummer takes an eighth off the pace.
pub fn Parade.pace(self) -> Int { full_pace - @band.dazzled_count() }

pub fn Parade.tick(edit self) {
  // The pace is steady while the drummers can see, and slower while any of them can't.
  claim if (old @band).drummers.all(drummer => drummer.dazzled_for == 0) {
    @progress == min(old @progress + full_pace, finish_line)
  } else {
    @progress < old @progress + full_pace
  }

  // However badly she dances, the march never stalls.
  claim @is_over() or @progress > old @progress

  // Marching uses up no back-ups, and every tick of it is counted.
  claim @back_ups_left == old @back_ups_left
  claim (old self).is_over() or @ticks == old @ticks + 1

  claim terminates
  claim only_beams_dazzle(old self, self, beams_in_tick(old self, self))

  // After the finish, nothing changes what the map shows. Until then, everyone answers to the
  // light.
  claim if (old self).is_over() {
    identical(self, old self)
  } else {
    beams = beams_in_tick(old self, self)
    crowd_reacts_to_light(old self, self, beams)
      and band_reacts_to_light(old self, self, beams)
      and judges_mark_cards(old self, self, beams)
      and loses_ribbons_just_for_a_foul(old self, self, beams)
  }

  if @is_over() { return }
  @ticks += 1
  @progress = min(@progress + @pace(), finish_line)
  @furthest = max(@furthest, @progress)
  @pose.tick()

  beams = @beams()
  lit = beams.map(beam => beam.target())
  is_band_hit = @band.drummers.any(drummer => lit.has(drummer.tile(@step())))
  prove every beam in beams {
    @band.drummers.all(drummer => drummer.tile(@step()) != beam.mirror.at.tile())
  }

  prove every drummer in @band.drummers {
    lit.has(drummer.tile(@step())) == lands_on(beams, drummer.tile(@step()))
  }

  @band.watch(lit, @step())
  @crowd.watch(lit, Cheer { applause: @cheer_worth(lit.size), tick: @ticks })
  ruling = @ruling(is_band_hit)
  @contest.watch(beams, @crowd, ruling)
  prove beams == beams_in_tick(old self, self)
  prove is_band_hit == hits_band(old self, self, beams)
  prove ruling == due_ruling(old self, self, beams)
}

// Any dazzle stops her winning ribbons, but one that's only wearing off takes none back.
fn Parade.ruling(self, is_band_hit: Bool) -> Ruling {
  if @is_in_settled_block() { return :keeps }
  if is_band_hit and @ticks > @grace_until { return :loses(@block()) }
  if @band.dazzled_count() > 0 { :keeps } else { :may_win(@block()) }
}

// The more beams are in the air, the louder the cheer, as far as the band's groove allows. Without
// that limit, slowing the march would only give the dancer more time.
pub fn Parade.cheer_worth(self, beams: Size) -> Size { max(min(beams, @band.groove()), 1) }

// The rules that a tick keeps, each in terms of the parade before it and after it.

// Each spectator reacts to whether a beam ends on them.
spec fn crowd_reacts_to_light(before: Parade, after: Parade, beams: [Beam]) -> Bool {
  cheer = Cheer { applause: after.cheer_worth(beams.size), tick: after.ticks }
  every tile, was in before.crowd.people {
    after.crowd.people.get(tile) is some(now) and reacts(was, now, lands_on(beams, tile), cheer)
  }
}

// A beam dazzles the drummer that it ends on, and any other's dazzle wears off.
spec fn band_reacts_to_light(before: Parade, after: Parade, beams: [Beam]) -> Bool {
  every index, was in before.band.drummers {
    is_lit = lands_on(beams, was.tile(after.step()))
    after.band.drummers[index].dazzled_for
      == if is_lit { band.dazzle_ticks } else { max(was.dazzled_for - 1, 0) }
  }
}

// A touch never dazzles. It takes a beam that crosses to the drummer from a tile with none on it.
spec fn only_beams_dazzle(before: Parade, after: Parade, beams: [Beam]) -> Bool {
  every index, was in before.band.drummers {
    after.band.drummers[index].dazzled_for <= was.dazzled_for or any beam in beams {
      beam.end.tile() == was.tile(after.step())
        and before.band.drummers.all(drummer => drummer.tile(after.step()) != beam.mirror.at.tile())
    }
  }
}

// Each judge marks their card by the tick's light, and by the ruling that's due.
spec fn judges_mark_cards(before: Parade, after: Parade, beams: [Beam]) -> Bool {
  ruling = due_ruling(before, after, beams)
  every block: Block {
    (was, now) = (before.contest.card(block), after.contest.card(block))
    is_judged(was, now, block, beams, after.crowd, ruling)
  }
}

// This doesn't call `Parade.ruling`, so that a slip in that fails the proof.
spec fn due_ruling(before: Parade, after: Parade, beams: [Beam]) -> Ruling {
  here = route.block_at(after.step())
  is_dazzled = any drummer in after.band.drummers { drummer.dazzled_for > 0 }
  if after.is_in_settled_block() { return :keeps }
  if is_foul(before, after, beams) { return :loses(here) }
  if is_dazzled { :keeps } else { :may_win(here) }
}

// She loses a ribbon just when there's a foul while she's in its unsettled block.
spec fn loses_ribbons_just_for_a_foul(before: Parade, after: Parade, beams: [Beam]) -> Bool {
  every block: Block {
    every part: Part {
      if before.contest.card(block).ribbons.has(part) {
        is_lost = not after.contest.card(block).ribbons.has(part)
        is_at_stake = block == after.block() and not after.is_in_settled_block()
        is_lost == (is_at_stake and is_foul(before, after, beams))
      }
    }
  }
}

// A beam lands on a drummer, and she hasn't only just backed up.
spec fn is_foul(before: Parade, after: Parade, beams: [Beam]) -> Bool {
  hits_band(before, after, beams) and after.ticks > after.grace_until
}

// A tick's light is traced once everyone has moved, and before anyone has reacted to it.
spec fn beams_in_tick(before: Parade, after: Parade) -> [Beam] {
  Parade { ..after, crowd: before.crowd, band: before.band }.beams()
}

spec fn lands_on(beams: [Beam], tile: Tile) -> Bool {
  any beam in beams { beam.end.tile() == tile }
}

spec fn hits_band(before: Parade, after: Parade, beams: [Beam]) -> Bool {
  any drummer in before.band.drummers { lands_on(beams, drummer.tile(after.step())) }
}
