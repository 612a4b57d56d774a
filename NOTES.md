# Notes

## What must always hold
1. A panel throws a beam just when it's out of the shadows, turned toward the sun and not covered by
   a drummer. The beam leaves it as it would a mirror, given where the sun is.
2. A beam stops at the first thing it hits, and nobody behind that is lit. There's no gap between two
   things that stand corner to corner.
3. A passing flash gets a cheer, but nobody cheers twice in one parade. A steady glare gets a squint,
   and never a cheer.
4. Only a beam dazzles a drummer.
5. The march keeps a steady pace unless a drummer is dazzled, and it always reaches the end.
6. Holding a key doesn't slow the march, and every press counts, in order. There are two exceptions.
   - Space or Enter that's held pauses and carries on by turns. Each time she carries on, the next
     tick is a full 50 ms away, so a fast repeat holds her still.
   - Ctrl-L repaints the screen, but is dropped if it comes within a second of another Ctrl-L.
7. No parade backs up more than three times, or behind the start.
8. A block's ribbons change only while she's in it, and never once it's settled, which it is as soon
   as she has marched into the next. Backing out of a block doesn't settle it, and backing into one
   doesn't reopen it. In an unsettled block, a ribbon is won only by its own part's flash on that
   block's judge, and she loses that block's ribbons just when a beam lands on a drummer, except in
   the 2 s after a back-up.
9. Under every sun, all 27 ribbons can be won, and each of the 360 spectators can be lit, from some
   place on the route and in some pose that the keys can give her.
10. The map at the end counts every cheer once, in the block where it was given.
11. No key but Ctrl-C takes the map away in its first second. Enter, Space, `q` and Ctrl-Z are dropped
    in that time, and the bottom row offers no keys. Signals and resizing work throughout.
12. A saved record is never lowered or lost, even by a second game, a failed save or a kill, and only
    a record that was saved is announced.
13. A file that's neither a record book nor empty is left untouched.

## Other rules

### The light
- Light is traced 20 times a second. A sweep can skip a face that's more than about 14 tiles away,
  and can stay long enough on a very near one to be a glare.
- A beam never fades, so it can win a cheer from another block.
- A beam stops if its line enters any part of a tile that's taken. An exact diagonal goes past one
  corner that it only touches, but stops between two, and lights the one to its east or west.
- A whole tile is in shadow or in the sun, as its middle is, and so is any panel over it.
- Only buildings cast shadows. A person stops a beam, but doesn't shade a panel, and the costume
  doesn't block its own beams.
- A drummer covers any panel that's on their tile, whichever way it points. Until it's clear, it isn't
  drawn as lit and doesn't count as a beam in the air.

### The crowd and the band
- The city and the crowd are the same in every parade and under every sun. Each block has 40
  spectators, on its own sidewalks.
- Light that stays on a face for 0.3 s is a glare. A step of the march takes 0.35 s, so a beam has to
  be swept to win a cheer, unless backing up cuts short the step that she leaves or lands in.
- A cheer's worth is reckoned at the moment when its flash has passed.
- A flash that's still on a face at the finish wins nothing, since it hasn't passed.
- A squint ends after 2.5 s with no light. Nobody cheers during one, but they can afterward.
- The whole band is five drummers. Each stays dazzled for 2.5 s after the last touch of light, and
  takes an eighth off the pace meanwhile.
- Once every drummer can see, the groove climbs by one each 1.5 s.

### The march
- The dancer has five lanes. She doesn't turn with the street at a corner.
- Ticks that a slow frame held back all pass before the next frame. If the first is over 0.75 s late,
  as when the game was stopped, just that one does.
- Backing up keeps the part of a step that she had marched, so a full one always costs 5.6 s.
- She's only at the very start until the next tick. After that `b` uses one up, even within step 0.
- Backing up takes no time, so nobody reacts to the beams that the pause shows. A flash that it takes
  off a face passes on the next tick, and counts like any other, by where she is then.

### The contest
- In the order of the route, the judges are the spectators at (17, 69), (53, 59), (69, 47), (45, 37),
  (27, 17), (49, -5), (79, 5), (101, 23) and (91, 49), under every sun.
- A flash that wins a ribbon may have begun before she entered the block, or while a drummer was
  dazzled. A dazzle on the very tick that it passes spoils it.
- The tick that takes her into a block belongs to that block. The tick that takes her to the finish
  belongs to the last one, so it can still win or lose ribbons there, as it can win a cheer.
- The 2 s after a back-up run down wherever she is, and nothing on the screen counts them.

### The screen
- In a settled block, the row of ribbons says "Settled" in place of "Here". Its judge still has the
  bright booth and the arrow, since she's in their block.
- A ribbon that's won or lost is announced for 2 s, or until the next one is.
- A terminal that's smaller than 80 by 24 crops the picture. Enlarging it shows the rest of the map.

### The record book
- A book has both records for all three suns, and nothing else. A folder, a pipe, a device such as
  /dev/null, or a file of over 64 KB isn't one.
- The title reads the book whenever it appears, and whenever the sun is changed.
- With HOME unset or empty, and no `--records`, the title says that there's no home folder, as the
  map does.
- The book's folder also counts as missing if a file is in its place, or if the book is a link that a
  save can't follow, such as one into a missing folder.
- A parade that breaks no record writes nothing, so it has no save that can fail.
- A save waits up to 3 s for another game's save, and then fails. The map's first second begins after
  the save.
- When a save fails, the map shows the records as they were. That parade isn't saved later.
