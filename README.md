# Sequins Down the Avenue

A terminal game. You lead a parade in a cape of mirrors. Sweep the sunlight across the crowd, and
keep it out of the eyes of the drummers behind you. The route is nine blocks and takes about 100
seconds, and it ends with a map of the applause and the ribbons in each block.

    stet build
    tmp/main

It's laid out for a UTF-8 terminal of at least 80 by 24, and a larger one shows more of the city.

The march keeps time by the clock, even with a key held down, and every press counts. A terminal or
a connection that can't keep up with the picture shows fewer frames, or shows them late. If it's so
slow that a frame is held up for more than 0.75 s, the march slows too. A smaller window helps.

## Playing

| Key | What it does |
|-|-|
| `a` `d` | Spin counterclockwise or clockwise, until you change it |
| `s` | Stop spinning |
| `z` `x` | Open or close the left or the right arm. Each has two more panels |
| Arrows | Sidestep across the street |
| Enter or Space | Start, pause, carry on, or march again |
| `t` | Before the start, choose the morning, midday or evening sun. Morning is the easiest |
| `b` | In a pause, back up 16 steps for another go. You can do it three times in a parade |
| `r` | In a pause, start over |
| `q` | Quit. During the march, the first press only pauses |

The map ignores Enter, Space and `q` for its first second, so a late key can't throw it away.

- A flash that passes over a spectator `oo` wins a cheer `^^`, once in each parade. Light that stays
  gets a squint `><`, so rock the cape back and forth.
- A cheer is worth one for each beam in the air, up to 7, but never more than the band's groove `♪`.
- Any light dazzles a drummer `@@`. That slows the march and drops the groove to 1.
- A panel `◆` goes dark `◇` in a building's shadow, or when it's turned from the sun. A sidestep or
  an open arm may still reach the light. On the inside of a corner, a drummer can cover a panel too.
- Watch the arrows on the road. At a corner the sun stays put, and the band swings round.
- Backing up moves you and the band, and nobody else. Nobody cheers a second time, and the ground
  that you march again makes the parade late. It still earns medals and records.

## The contest

One spectator in each block is its judge. This block's has a bright booth `[oo]`, and the others have
quiet ones `(oo)`. When this block's judge is off the screen, an arrow at the edge points to them. A
judge has three ribbons `★`, for the cape, the left arm and the right arm, each in the color of that
part's beams.

- When a flash passes from the judge's face, you win the ribbon of each part whose beam touched it.
  It needn't be the first flash. A glare wins nothing, nor does light during a squint.
- At that moment you have to be in the judge's block, and no drummer may be dazzled.
- When a beam lands on a drummer, even one who's already dazzled, the judge of the block that you're
  in takes their ribbons back. A dazzle that's only wearing off takes none. You can win them again
  once the band can see.
- For the first 2 s of marching after a back-up, no ribbons are taken back. Pauses don't count, and
  another back-up starts the 2 s afresh, but a `b` that does nothing gives no such time. A dazzle in
  that time still slows the march, drops the groove and stops you winning a ribbon.
- A block's ribbons are settled when you march out of it, or finish. Backing into it doesn't reopen
  them, so if you miss a judge, back up before the end of their block.
- 12 ribbons earn a bronze medal, 18 silver and 24 gold. All 27 can be won under each sun.

The second row of the screen has your total and this block's ribbons, and lights up when they change.

## The record book

For each sun, the game keeps the most applause and the most ribbons, as two separate records. Only a
finished parade counts, and a tie isn't a new record. The title shows the chosen sun's records, and
the map marks those that you've just broken, which are saved by then.

The book is `.sequins-records` in your home folder, or the file that you name:

    tmp/main --records FILE

It's a line of JSON. To start afresh, delete it or empty it. A file of up to 64 KB that holds only
spaces, tabs, line feeds and carriage returns counts as empty. Several games can share one book, and
each parade is measured against it as it stands at the finish.

If the file can't be read, or isn't a record book, the game leaves it alone and says that records
can't be kept. The title also says so if the book's folder is missing. The game makes no folder, but
one that you make during the march gets its book. The map says if a save fails or you have no home
folder. You can still play.

## What's proved

These hold for every pose and every place on the route, though they don't rule out a crash. They
count time in ticks, and the game aims at 20 a second. Some things that they all rely on are only
tested: that ticks keep time with the clock, which key does what, what the screen shows, and where
the panels, people, shadows and blocks are.

**The light**

- A panel throws a beam just when it's out of the shadows, turned toward the sun and not covered by a
  drummer. The beam leaves at the angle at which the light came in.
- A beam's path has no gaps and always ends. It stops at the first building, spectator or drummer on
  it, and never slips between two that stand corner to corner. That the path is straight, and which
  corners it cuts, is only tested.
- During the march, a spectator or a drummer is lit just when a beam ends on them.

**The crowd and the band.** How long a glare, a squint and a dazzle last is only tested.

- Brief light on someone who isn't squinting is a flash. Light that stays is a glare, and brings a
  squint, which wears off once the light has gone.
- A spectator cheers when their first flash has passed, and at no other time. What the cheer is worth
  is only tested.
- Once a spectator has cheered, nothing in that parade repeats or changes the cheer, not even backing
  up. Starting over brings a fresh crowd.
- A beam dazzles the drummer that it reaches, and nothing else does, not even a panel's touch.

**The march**

- It keeps its full pace while no drummer is dazzled, and is slower while one is. It moves forward at
  every tick until the end, when the map comes.
- A sidestep moves you at most one lane, to the side that you asked for, and changes nothing else.
- Backing up takes you 16 steps back, or to the start and never behind it, and starts the 40 ticks
  in which you lose no ribbons. It changes nothing else about the parade. With none left, at the very
  start or outside a pause, it does nothing. How late it makes the parade is only tested.
- Each parade has three back-ups. You can't go back without using one up, and you never regain one.

**The ribbons.** Who the judges are, the total and the medals are only tested.

- A parade begins with no ribbons, and rehearsing wins none.
- Once you've marched out of a block, its ribbons are settled. They never change, even if you back
  into it.
- Until then, you win a part's ribbon just when a flash that the part touched passes from the judge,
  while you're in their block and no drummer is dazzled.
- You lose a block's ribbons just when a beam lands on a drummer while you're in that block and it's
  unsettled, except in the 40 ticks of marching after a back-up.

**The map**

- Each block is credited with just its own spectators' cheers, and none is lost.
- When the map comes, you can't march again until a wait is over. That the wait lasts a second, and
  that it holds for quitting too, is only tested.

**The record book**

- Only a parade that has just finished is entered, with its own score and under its own sun. Adding
  up that score, and that a better one is saved, are only tested.
- A record only counts as broken if the save went through.
- A save lowers no record in the book that it reads, and what it writes can be read back. That saves
  take turns, and that a kill or a failure leaves a whole book, is only tested.
- A save leaves a file alone unless the game takes it for a record book, or it's empty. Telling a
  book from a damaged one, or from some other file, is only tested.
- Spaces, tabs, line feeds and carriage returns alone are read as a book with no records. That this
  holds up to 64 KB, and no further, is only tested.
- Nothing but a save writes a file.

## What's only tested

- **The city.** Reflections, what beams hit at every step, and the shadows along the whole route are
  compared with floating-point geometry. So are the panels' places as she turns. The streets, the
  crowd and the band are checked for where they stand.
- **Everyone is within reach.** Under each sun, every step, lane and facing is tried, and each of the
  360 spectators has to be lit by one of them, and cheer.
- **Whole parades.** A referee traces the light itself through parades that are danced at random, with
  and without backing up, and through perfect dances that back up anywhere. It checks every beam,
  every cheer and its worth, the ribbons, the pace and the tally. It takes the city, its shadows, the
  route, the judges, the panels' places and the lines of dots from the game.
- **All 27 ribbons** are won by a known dance under each sun, for a known amount of applause.
- **The record book,** with games that finish at once, a failing or slow disk, crashes, power cuts,
  files that aren't books, and folders that are missing.
- **The picture.** Through a parade under each sun, about a hundred frames are read back a cell at a
  time, for beams, panels, walls, shadows, faces and booths. The arrow to the judge is checked at
  every step, and both status rows on every tick.
- **The map.** Its route is followed from start to finish, for each block's shade and name,
  and the score and the ribbons under each name are checked, on small terminals too.
- **The keys,** including each arrow in every block, and every ASCII key in the map's first second.
  The whole program runs on a simulated terminal, for the sun that it opens with, and for late keys,
  Ctrl-C, Ctrl-Z and a signal on the map.
- **The pace by the clock,** with frames of every length up to 0.75 s, and on a real terminal with a
  key held. `slow/pace.stet` holds more keys, at up to 960 by 270, and is run by hand.
- **The balance.** Robot dancers check that careful dancing beats whirling, and that a pose that's
  held all the way, with no backing up, wins nothing.

## The code

The rules are in `src/parade.stet` and the modules that it imports, which know nothing of the screen.
`src/view.stet` has the keys, and imports the modules that draw. `src/metronome.stet` and
`src/backlog.stet` keep the march in time, and `src/records.stet` reads and saves the record book.
