import ./city { Sun }
import ./costume { Pose, Spin }

fn expected_advice(parade: Parade) -> Text {
  dazzled = parade.band.drummers.count(drummer => drummer.dazzled_for > 0)
  has_sun = parade.mirrors().any(mirror => not city.is_in_shadow(parade.sun, mirror.at.tile()))
  match (dazzled, parade.beams().size) {
    (0, 0) => if has_sun { "Spin cape to the sun" } else { "In shadow" }
    (0, 1) => "◆ 1 beam"
    (0, beams) => "{"◆".repeat(beams)} {beams} beams"
    (1, _) => "1 drummer dazzled!"
    else => "{dazzled} drummers dazzled!"
  }
}

test "the status row tells the truth on every tick of a parade" {
  var parade = Parade.new(each(Sun.all)), advice_seen = ""
  parade.pose = Pose { facing: 0, spin: :clockwise, is_left_open: true }
  while not parade.is_over() {
    var frame = Frame.new((80, 1))
    draw_status(edit frame, parade)

    (number, groove) = (parade.step() / 32, parade.band.groove())
    applause = parade.crowd.people.values().sum(person => person.cheer?.applause else 0)
    expected = "{number + 1}/9 {Block.all[number].title} Applause {applause}"
      + " Cheer +{parade.beams().size.clamp(1, groove)}"
      + " Groove {"♪".repeat(groove)}{"·".repeat(7 - groove)} {expected_advice(parade)}"
    expect frame.text().words().list().join(" ") == expected

    advice_seen.add(expected_advice(parade))
    parade.tick()
  }

  expect ["In shadow", "Spin cape", "beams", "dazzled"].all(words => advice_seen.contains(words))
}

test "the row of keys marks the spin and the arms that are on" {
  (spin, label) =
    each((Spin.counterclockwise, "a ↺"), (Spin.still, "s hold"), (Spin.clockwise, "d ↻"))
  (is_left_open, is_right_open) = (each(false, true), each(false, true))
  var parade = Parade.new(:morning), frame = Frame.new((80, 1))
  parade.pose = Pose { facing: 0, spin, is_left_open, is_right_open }
  draw_keys(edit frame, parade, "")

  marked = frame.runs()[0].filter(run => run.style.reverse).map(run => run.text.trim()).join(",")
  expect marked
    == label
      + (if is_left_open { ",z left arm" } else { "" })
      + (if is_right_open { ",x right arm" } else { "" })
}
