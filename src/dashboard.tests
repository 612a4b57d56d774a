import extra/tui { Color }
import ./city { Sun }
import ./costume { Pose, Spin }
import ./dances { danced }
import ./screens { marked_in, squeezed }

fn expected_advice(parade: Parade) -> Text {
  dazzled = parade.band.drummers.count(drummer => drummer.dazzled_for > 0)
  has_sun = parade.mirrors().any(mirror => not city.is_in_shadow(parade.sun, mirror.at.tile()))
  match (dazzled, parade.beams().size) {
    (0, 0) => if has_sun { "Spin cape to the sun" } else { "In shadow" }
    (0, 1) => "◆ 1 beam"
    (0, beams) => "{"◆".repeat(beams)} {beams} beams"
    (1, _) => "1 drummer dazzled!"
    else => "{dazzled} drummers dazzled!"
  }
}

test "the status row tells the truth on every tick of a parade" {
  var parade = Parade.new(each(Sun.all)), advice_seen = ""
  parade.pose = Pose { facing: 0, spin: :clockwise, is_left_open: true }
  while not parade.is_over() {
    var frame = Frame.new((80, 1))
    draw_status(edit frame, parade)

    (number, groove) = (parade.step() / 32, parade.band.groove())
    applause = parade.crowd.people.values().sum(person => person.cheer?.applause else 0)
    expected = "{number + 1}/9 {Block.all[number].title} Applause {applause}"
      + " Cheer +{parade.beams().size.clamp(1, groove)}"
      + " Groove {"♪".repeat(groove)}{"·".repeat(7 - groove)} {expected_advice(parade)}"
    expect squeezed(frame.text()) == expected

    advice_seen.add(expected_advice(parade))
    parade.tick()
  }

  expect ["In shadow", "Spin cape", "beams", "dazzled"].all(words => advice_seen.contains(words))
}

test "the row of keys marks the spin and the arms that are on" {
  (spin, label) =
    each((Spin.counterclockwise, "a ↺"), (Spin.still, "s hold"), (Spin.clockwise, "d ↻"))
  (is_left_open, is_right_open) = (each(false, true), each(false, true))
  var parade = Parade.new(:morning), frame = Frame.new((80, 1))
  parade.pose = Pose { facing: 0, spin, is_left_open, is_right_open }
  draw_keys(edit frame, parade, "")

  marked = marked_in(frame, 0).map(text => text.trim()).join(",")
  expect marked
    == label
      + (if is_left_open { ",z left arm" } else { "" })
      + (if is_right_open { ",x right arm" } else { "" })
}

fn ribbon_row(parade: Parade) -> Frame {
  var frame = Frame.new((80, 1))
  draw_ribbons(edit frame, parade)
  frame
}

fn columns_in(frame: Frame, background: Color) -> Int {
  frame.runs()[0]
    .filter(run => run.style.background == background)
    .sum(run => run.text.char_count())
}

test "the row of ribbons has her total, and this block's in their colors, on every tick" {
  (sun, dance) = each((Sun.midday, dances.perfect(:midday)), (Sun.morning, dances.whirl))
  _ = dances.follow(sun, dance, 1h, parade => {
    frame = ribbon_row(parade)
    held = parade.contest.card(Block.all[min(parade.step() / 32, 8)]).ribbons
    expect frame.text().starts_with(" Ribbons {parade.contest.total()}/27 ")
    for (part, name) in [
      (Part.cape, "cape"),
      (Part.left_arm, "left arm"),
      (Part.right_arm, "right arm"),
    ] {
      expect frame.text().contains("☆ {name}") == not held.has(part)
      expect frame.runs()[0]
          .any(run => run.text == " ★ {name} " and run.style.color == palette.sequins(part))
        == held.has(part)
    }
  })
}

test "winning a ribbon or losing one lights up the row for two seconds" {
  (dance, time, headline, color) = each(
    (dances.three_ribbons, 3.45s, "CAPE RIBBON WON!", palette.sequins(:cape)),
    (dances.three_ribbons, 4s, "RIGHT ARM RIBBON WON!", palette.sequins(:right_arm)),
    (dances.three_ribbons, 7.7s, "LEFT ARM RIBBON WON!", palette.sequins(:left_arm)),
    (dances.three_lost, 10.8s, "3 RIBBONS TAKEN BACK!", palette.alarm),
    (dances.won_again, 1.25s, "1 RIBBON TAKEN BACK!", palette.alarm),
    (dances.won_again, 3.2s, "1 RIBBON TAKEN BACK!", palette.alarm),
  )
  frame = ribbon_row(danced(:morning, dance, time))
  expect frame.text().trim_end().ends_with(headline) and columns_in(frame, color) == 40
}

test "ribbons that are won together are announced together" {
  expect announcement(:won(contest.Parts { cape: true, left_arm: true })).0 == "2 RIBBONS WON!"
}

test "nothing is announced for over two seconds, or for a flash or a dazzle that changes nothing" {
  (dance, time) = each(
    (dances.three_ribbons, 3.4s),
    (dances.three_ribbons, 7.75s),
    ("{dances.three_ribbons}, a 9", 11.3s),
    (dances.won_again, 3.25s),
    (dances.won_again, 6.5s),
  )
  frame = ribbon_row(danced(:morning, dance, time))
  expect frame.text().trim_end().ends_with("right arm") and columns_in(frame, palette.night) == 80
}

test "the row of ribbons says Settled while she's back in a block that she had left" {
  // The announcement is of Market Ave's last ribbon, which she won just before backing out.
  (time, words) = each(
    (16.55s, "Settled ★ cape ★ left arm ★ right arm RIGHT ARM RIBBON WON!"),
    (16.8s, "Here ★ cape ★ left arm ★ right arm RIGHT ARM RIBBON WON!"),
  )
  parade = danced(:morning, "d 3, x 3.5, a 4, z 5.5, d 10.5, s 16.5, b 16.5", time)
  expect squeezed(ribbon_row(parade).text()) == "Ribbons 6/27 {words}"
}
