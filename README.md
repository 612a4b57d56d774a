# Sequins Down the Avenue

This is a terminal game in which you lead a parade in a cape of mirrors. You sweep the sunlight across
the crowd to win applause and ribbons, and keep it out of the eyes of the drummers behind you. The
route is nine blocks long and takes about 100 seconds. It ends with a map of what you won in each
block.

## Your first cheer

You need a UTF-8 terminal of at least 80 by 24, and a larger one shows more of the city. Build the
game in this folder, and start it:

    stet build
    tmp/main

1. The game opens at its title, in the morning sun. You're the dancer `()` in the street below it.
   Press Enter, and the parade sets off.
2. Count three seconds, and press `d`. You begin to spin, and your beams sweep along the sidewalk.
3. Within a second a spectator cheers `^^`, and the applause in the top row goes up.

You can dance on from there, or press `q` twice to leave.

## Playing

| Key | What it does |
|-|-|
| `a` `d` | Spin counterclockwise or clockwise, until you change it. |
| `s` | Stop spinning. |
| `z` `x` | Open or close the left or the right arm. Each has two more panels. |
| Arrows | Sidestep across the street. |
| Enter or Space | Start, pause, carry on, or march again. |
| `t` | Before the start, choose the morning, midday or evening sun. Morning is the easiest. |
| `b` | In a pause, back up 16 steps for another go. You can do it three times in a parade. |
| `r` | In a pause, start over. |
| `q` | Quit. During the march, the first press only pauses. |

You can rehearse at the title, where nobody reacts. The map ignores these keys for its first second,
so a late one can't throw it away.

- A flash that passes over a spectator `oo` wins a cheer, once in each parade. Light that stays is a
  glare, and gets a squint `><`, so rock the cape back and forth.
- A cheer is worth one for each beam in the air, up to 7, but never more than the band's groove `♪`.
- Any light dazzles a drummer `@@`. That slows the march and drops the groove to 1.
- A panel `◆` goes dark `◇` in a building's shadow, or when it's turned from the sun. A sidestep or
  an open arm may still reach the light. On the inside of a corner, a drummer can cover a panel too.
- Watch the arrows on the road. The sun never moves, but at a corner the band swings round.
- Backing up moves you and the band, and nobody else. The ground that you march again makes the
  parade late, but it still earns medals and records.

### The contest

One spectator in each block is its judge. This block's has a bright booth `[oo]`, and the others have
quiet ones `(oo)`. When this block's judge is off the screen, an arrow at the edge points to them. A
judge has three ribbons `★`, for the cape, the left arm and the right arm, each in the color of that
part's beams.

- When a flash passes from the judge's face, you win the ribbon of each part whose beam touched it.
  It needn't be the first flash. A glare wins nothing, nor does light during a squint.
- At that moment you have to be in the judge's block, and no drummer may be dazzled.
- When a beam lands on a drummer, even one who's already dazzled, the judge of the block that you're
  in takes their ribbons back. A dazzle that's only wearing off takes none. You can win them again
  once the band can see.
- For the first 2 s of marching after a back-up, no ribbons are taken back, though a dazzle does its
  other harm. Another back-up starts the 2 s afresh, unless that `b` does nothing.
- A block's ribbons are settled when you march out of it, or finish. Backing into it doesn't reopen
  them, so if you miss a judge, back up before the end of their block.

The second row of the screen has your total and this block's ribbons, and lights up when they change.
There are 27 in all, and 12 earn a bronze medal, 18 silver and 24 gold.

### The record book

For each sun, the game keeps the most applause and the most ribbons, as two separate records. Only a
finished parade counts, and a tie isn't a new record. The title shows the chosen sun's records, and
the map marks those that you've just broken, which are saved by then.

The book is `.sequins-records` in your home folder, or the file that you name:

    tmp/main --records tmp/my-records

It's a line of JSON. To start afresh, delete it or empty it. A file of up to 64 KB that holds only
spaces, tabs, line feeds and carriage returns counts as empty. Several games can share one book, and
each parade is measured against it as it stands at the finish.

If the file can't be read, or isn't a record book, the game leaves it alone and says that records
can't be kept. The title also says so if the book's folder is missing. The game makes no folder, but
one that you make during the march gets its book. The map says if a save fails or you have no home
folder. You can still play.

### On a slow terminal

The march keeps time by the clock. A terminal or a connection that can't keep up with the picture
shows fewer frames, or shows them late. If it's so slow that a frame is held up for more than 0.75 s,
the march slows too. A smaller window helps.

## What's proved

`stet prove` shows that these hold for every pose and every place on the route, though it doesn't
rule out a crash. The proofs count time in ticks, and the game aims at 20 a second.

**The light**

- A panel throws a beam just when it's out of the shadows, turned toward the sun and not covered by a
  drummer. The beam leaves at the angle at which the light came in.
- A beam's path has no gaps and always ends. It stops at the first building, spectator or drummer on
  it, and never slips between two that stand corner to corner.

**The crowd and the band**

- During the march, a spectator is lit just when a beam ends on them.
- Brief light on someone who isn't squinting is a flash. Light that stays brings a squint, which wears
  off once the light has gone.
- A spectator cheers when their first flash has passed, and at no other time. Nothing in that parade
  repeats or changes the cheer, not even backing up. Starting over brings a fresh crowd.
- A beam dazzles the drummer that it reaches, and nothing else does, not even a panel's touch.

**The march**

- It keeps its full pace while no drummer is dazzled, and is slower while one is. It moves forward at
  every tick until the end, when the map comes.
- A sidestep moves you at most one lane, to the side that you asked for, and changes nothing else.
- Backing up takes you 16 steps back, or to the start and never behind it, and starts the 40 ticks
  in which you lose no ribbons. It changes nothing else about the parade. With none left, at the very
  start or outside a pause, it does nothing.
- Each parade has three back-ups. You can't go back without using one up, and you never regain one.

**The ribbons**

- A parade begins with no ribbons, and rehearsing wins none.
- Ribbons are won, taken back and settled just as the list under "The contest" says.

**The map**

- Each block is credited with just its own spectators' cheers, and none is lost.
- A new map is on hold, and asking to march again does nothing until the game releases it.

**The record book**

- Only a parade that has just finished is entered, with its own score and under its own sun.
- A record only counts as broken if the save went through.
- A save lowers no record in the book that it reads, and what it writes can be read back.
- A save leaves a file alone unless the game takes it for a record book, or it's empty.
- Spaces, tabs, line feeds and carriage returns alone, once read, are taken for a book with no records.
- Nothing but a save writes a file.

## What's only tested

`stet test --scripts` checks the rest. What's proved above relies on the first four of these.

- **Where things are.** A beam's straight line, the corners that it cuts, the shadows along the whole
  route and the panels' places are compared with floating-point geometry. The streets, the blocks, the
  crowd, the judges and the band are checked for where they stand.
- **Which key does what.** The tests press each arrow in every block, and every ASCII key in the map's
  hold, which has to last a second and stop you quitting too. The whole program also runs on a
  simulated terminal, for its options, its opening sun, Ctrl-C, Ctrl-Z and signals.
- **What the screen shows.** About a hundred moments of a parade under each sun are read back a cell
  at a time. The arrow to the judge is checked at every step, and both status rows on every tick. The
  map is followed from start to finish, and its labels are read on small terminals too.
- **That ticks keep time with the clock.** The tests try frames of every length up to 0.75 s, and a
  real terminal with a key held. `slow/pace.stet` holds more keys, at up to 960 by 270, and is run by
  hand.
- **The numbers.** These are how long a glare, a squint and a dazzle last, what a cheer is worth, how
  fast the march goes and how late it ends, the totals and the medals. Besides plain examples, a
  referee traces the light itself through random dances, with and without backing up, and checks every
  beam, cheer and ribbon, the pace and the tally. It takes the city, its shadows, the route, the
  judges, the panels' places and the lines of dots from the game.
- **That everything can be won.** Under each sun, a known dance wins all 27 ribbons, and each of the
  360 spectators cheers for some step, lane and facing.
- **That records are kept.** A better score is saved, saves take turns, and a failing disk, a crash or
  a power cut leaves a whole book. The tests also cover telling a book from a damaged one or another
  file, the limit of 64 KB, and folders that are missing.
- **The balance.** Robot dancers check that careful dancing beats whirling, and that a pose that's
  held all the way, with no backing up, wins nothing.

## The code

The rules are in `src/parade.stet` and the modules that it imports, which know nothing of the screen.
`src/view.stet` has the keys, and imports the modules that draw. `src/metronome.stet`,
`src/backlog.stet` and `src/input_filter.stet` keep the march in time, and `src/records.stet` reads
and saves the record book. NOTES.md has the finer rules.

Among the tests, `src/dances.tests` says what a written dance means,
`src/game.tests` plays the game through its view, and `src/screens.tests` reads what's drawn.
