# Sequins Down the Avenue

A terminal game. You lead a parade in a cape of mirrors. Sweep the sunlight across the crowd, and
keep it out of the eyes of the drummers behind you. The route is nine blocks and takes about 100
seconds, and it ends with a map of the applause in each block.

    stet build
    tmp/main

It's laid out for a UTF-8 terminal of at least 80 by 24, and a larger one shows more of the city.

## Playing

| Key | What it does |
|-|-|
| `a` `d` | Spin counterclockwise or clockwise, until you change it |
| `s` | Stop spinning |
| `z` `x` | Open or close the left or the right arm. Each has two more panels |
| Arrows | Sidestep across the street |
| Enter or Space | Start, pause, carry on, or march again |
| `t` | Before the start, choose the morning, midday or evening sun. Morning is the easiest |
| `r` | In a pause, start over |
| `q` | Quit. During the march, the first press only pauses |

- A flash that passes over a spectator `oo` wins a cheer `^^`, once in each parade. Light that stays
  gets a squint `><`, so rock the cape back and forth.
- A cheer is worth one for each beam in the air, up to 7, but never more than the band's groove `♪`.
- Any light dazzles a drummer `@@`. That slows the march and drops the groove to 1.
- A panel `◆` goes dark `◇` in a building's shadow, or when it's turned from the sun. A sidestep or
  an open arm may still reach the light.
- Watch the arrows on the road. At a corner the sun stays put, and the band swings round.

## What's proved

- A panel throws a beam just when it's out of the shadows and turned toward the sun, and the beam
  leaves at the angle at which the light came in.
- A beam stops at the first building, spectator or drummer on its path.
- Once a spectator has cheered, nothing in that parade repeats or changes the cheer.
- A spectator cheers when the first flash has passed, and at no other time. Light that lasts as long
  as a glare ends in a squint.
- Light dazzles the drummer that it reaches. The march keeps its full pace while no drummer is
  dazzled, is slower while one is, and moves forward at every tick until the end.
- The tally for the map gives each block just its own spectators' cheers, and loses none.

## What's only tested

- That paths are straight and always end, where shadows fall, and where the panels and the people are.
- That each tick hands the beams' targets to the crowd and the band. A referee checks every cheer
  and the pace through whole parades that are danced at random.
- What a cheer is worth, and that careful dancing beats whirling, which robot dancers check.
- The keys, and all that's drawn, including the map.

## The code

The rules are in `src/parade.stet` and the modules that it imports, which know nothing of the screen.
`src/view.stet` has the keys, and imports the modules that draw.
