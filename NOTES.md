# Notes

## What must always hold
1. Every beam leaves its panel as it would a mirror, given where the sun is.
2. A beam stops at the first thing it hits, and nobody behind that is lit. There's no gap between two
   things that stand corner to corner.
3. A panel in shadow throws no light.
4. Nobody cheers twice in one parade.
5. A passing flash gets a cheer. A steady glare gets a squint, and never a cheer.
6. The march keeps a steady pace unless a drummer is dazzled, and it always reaches the end.
7. The map at the end counts every cheer once, in the block where it was given.
8. No key but Ctrl-C takes the map away in its first second.
9. A drummer is dazzled only by a beam from a panel that's clear of the band.
10. Under every sun, each of the 360 spectators can be lit, from some place on the route and in some
    pose that the keys can give her.
11. A ribbon is won only by its own part's flash on the judge of the block that she's in, and never
    changes once she has left that block.
12. All 27 ribbons can be won under each sun.
13. A saved record is never lowered or lost, even by a second game, a failed save or a kill.
14. A file that's neither a record book nor empty is left untouched, and only a record that was saved
    is announced.
15. The contest changes nothing about a dance's beams, cheers, applause or pace.
16. No parade backs up more than three times, or behind the start.
17. Backing up changes nothing about the beams, cheers, applause, ribbons or pace of a dance that
    doesn't use it.
18. She loses ribbons just when a beam lands on a drummer while she's in their unsettled block,
    except in the 2 s after a back-up.
19. Holding a key doesn't slow the march, and every press counts, in order.

## Other rules
- A visit is one whole parade. Marching again is a new visit, and everyone can cheer again.
- Light that stays on a face for 0.3 s is a glare. A step of the march takes 0.35 s, so a beam has to
  be swept to win a cheer, unless backing up cuts short the step that she leaves or lands in.
- The cheer comes when the flash has passed, and its worth is reckoned at that moment.
- A flash that's still on a face at the finish wins nothing, since it hasn't passed.
- Light is traced 20 times a second. A sweep can skip a face that's more than about 14 tiles away,
  and can stay long enough on a very near one to be a glare.
- A squint ends after 2.5 s with no light. Nobody cheers during one, but they can afterward.
- A beam never fades, so it can win a cheer from another block, which counts for that block.
- A beam stops if its line enters any part of a tile that's taken. An exact diagonal goes past one
  corner that it only touches, but stops between two, and lights the one to its east or west.
- The whole band is five drummers. Each stays dazzled for 2.5 s after the last touch of light, and
  takes an eighth off the pace meanwhile.
- A drummer covers any panel that's on their tile, which can happen in the inside lanes just after a
  corner. A covered panel throws no light, whichever way it points, so it dazzles nobody, isn't drawn
  as lit and doesn't count as a beam in the air. It shines again as soon as it's clear. That's the
  only exception to the rule that a sunlit panel, turned toward the sun, throws a beam.
- Once every drummer can see, the groove climbs by one each 1.5 s.
- A whole tile is in shadow or in the sun, as its middle is, and so is any panel over it.
- Only buildings cast shadows. A person stops a beam, but doesn't shade a panel, and the costume
  doesn't block its own beams.
- The dancer has five lanes. She doesn't turn with the street at a corner.
- The game opens in the morning sun. The sun doesn't move during a parade.
- The city and the crowd are the same in every parade and under every sun. Each block has 40
  spectators, on its own sidewalks.
- Before the start she can rehearse, and nobody reacts.
- In the map's first second, Enter, Space and `q` are dropped, and the bottom row doesn't offer them.
  Ctrl-Z is dropped too, since it would take the map off the screen. Ctrl-C, signals and resizing
  work throughout.
- In the order of the route, the judges are the spectators at (17, 69), (53, 59), (69, 47), (45, 37),
  (27, 17), (49, -5), (79, 5), (101, 23) and (91, 49), under every sun.
- Only the moment when a flash passes decides a ribbon. The flash may have begun before she entered
  the block, or while a drummer was dazzled. A dazzle on that very tick spoils it.
- The tick that takes her into a block belongs to that block. The tick that takes her to the finish
  belongs to the last one, so it can still win or lose ribbons there, as it can win a cheer.
- She has left a block, for rule 11, once she has marched into the next. Backing out of a block doesn't
  settle it: its ribbons wait as they are, and can be won or lost again when she's back in it.
- In a settled block, a dazzle takes back no ribbons at all. The row of ribbons says "Settled" in
  place of "Here". Its judge still has the bright booth and the arrow, since she's in their block.
- Backing up keeps the part of a step that she had marched, so a full one always costs 5.6 s.
- She's only at the very start until the next tick. After that `b` uses one up, even within step 0.
- Backing up takes no time, so nobody reacts to the beams that the pause shows. A flash that it takes
  off a face passes on the next tick, and counts like any other, by where she is then.
- The 2 s after a back-up run down in a settled block too, and nothing on the screen counts them.
- A ribbon that's won or lost is announced for 2 s, or until the next one is.
- The title reads the book whenever it appears, and whenever the sun is changed.
- A parade that breaks no record writes nothing, so it has no save that can fail.
- A save waits up to 3 s for another game's save, and then fails. The map's first second begins after
  the save.
- When a save fails, the map shows the records as they were. That parade isn't saved later.
- With HOME unset or empty, and no `--records`, the title too says that there's no home folder.
- The book's folder also counts as missing if a file is in its place, or if the book is a link that a
  save can't follow, such as one into a missing folder.
- A book has both records for all three suns, and nothing else. A folder, a pipe, a device such as
  /dev/null, or a file of over 64 KB isn't one.
- Ticks that a slow frame held back all pass before the next frame. If the first is over 0.75 s late,
  as when the game was stopped, just that one does.
- Space or Enter that's held pauses and carries on by turns. Each time she carries on, the next tick
  is a full 50 ms away, so a fast repeat holds her still.
- Ctrl-L repaints the screen, unless it comes within a second of another Ctrl-L.
- A terminal that's smaller than 80 by 24 crops the picture. Enlarging it shows the rest of the map.
