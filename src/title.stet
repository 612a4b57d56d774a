// The rules, which are shown above the street until the parade sets off.
import extra/tui { Frame, Run }
import ./awards
import ./city { Sun }
import ./contest { Medal }
import ./costume { Part }
import ./lettering { badge, centered, clear, ink, write }
import ./palette
import ./records { Standing }
import ./sprites { Sprite }

// The game's name is on the top row, and the rules fit between it and the menu.
const first_rule_row = 2
const menu_row = 10
const records_row = menu_row + 1
pub const rows = records_row + 1

const width = 76

// How someone looks before and after the light reaches them, and why.
const rules: List<(Sprite, Sprite, Str)> = [
  (:watching, :delighted, "A passing flash wins one cheer each. More beams make it louder."),
  (:watching, :squinting, "A steady glare makes them squint, so keep the light moving."),
  (:sticks_up, :dazzled, "Dazzled drummers slow the march, and a lost groove ♪ muffles cheers."),
]

pub fn draw(edit frame: Frame, sun: Sun, standing: Standing) {
  clear(edit frame)
  centered(edit frame, 0, [
    ink("◆◆ ", palette.sequins(:left_arm)),
    ink("S E Q U I N S   D O W N   T H E   A V E N U E", palette.gold),
    ink(" ◆◆", palette.sequins(:right_arm)),
  ])

  margin = max(frame.columns - width, 0) / 2
  for index, (before, after, text) in rules {
    write(edit frame, margin, first_rule_row + index, [
      before.run(),
      ink(" → ", palette.faint),
      after.run(),
      ink("  {text}"),
    ])
  }

  cape_row = first_rule_row + rules.size
  write(edit frame, margin, cape_row, [
    Sprite.dancer.run(),
    ink("◆◆◆", palette.gold),
    ink("    Your cape only shines in the sun. Try the keys below, then set off."),
  ])

  for index, line in contest_rules() { write(edit frame, margin, cape_row + 1 + index, line) }

  suns = Sun.all.map(each => badge(each.name, palette.paper, is_lit: each == sun))
  centered(
    edit frame,
    menu_row,
    [
      ink("Enter", palette.gold),
      ink(" start the parade      "),
      ink("t", palette.gold),
      ink(" time of day "),
    ] + suns,
  )

  var best = awards.record_line(sun, standing)
  if standing is :kept(_, now) and contest.medal_for(now.ribbons) is some(medal) {
    best.extend([ink(" "), awards.medal_badge(medal)])
  }

  centered(edit frame, records_row, best)
}

fn contest_rules() -> List<List<Run>> {
  (bronze, silver, gold) = (Medal.bronze.least, Medal.silver.least, Medal.gold.least)
  booth = sprites.bright_booth
  [
    [
      Run { text: booth.left, style: booth.style },
      Sprite.watching.run(),
      Run { text: booth.right, style: booth.style },
      ink("     While you're in a block, flash its judge with the cape and each arm"),
    ],
    Part.all.map(part => ink("★ ", palette.sequins(part)))
      + [ink("   for three ribbons. Dazzle a drummer there, and they're taken back.")],
    [ink("         {bronze} ribbons earn a bronze medal, {silver} silver and {gold} gold.")],
  ]
}
