# Reviews

## 2027-01-07, at dde4283

One bug, which takes a very large terminal. I found no wrong score and no lost record.

### Bug: a held key slows the march on a very large terminal

- **Input.** Run the built game on a terminal of 480 by 135, which is a 4K screen with an 8 by 16
  font. Press Enter, and hold `s`, so that it repeats 30 times a second. She's already still, so the
  key changes nothing about the dance.
- **The right answer.** The parade takes as long as it does with no key held, which is 106.6 s at that
  size, and 11.2 s for Station Row. SPEC.md says that it "moves at a steady pace", and rule 6 of
  NOTES.md lets only a dazzled drummer slow it. README.md invites a larger terminal, and it's natural
  to hold a key down to spin or to sidestep.
- **What it did.** The parade took 182 s, and the map said "5.8s late", just as it did after 106.6 s.
  In shorter runs, Station Row took 27.5 s with `s` held, and 17.7 s with Up held. So the pace lurches
  as a key is held and let go, and a player can set records in slow motion.
- **Where it begins.** This depends on the machine. These times are from a pseudo-terminal that was
  read at once, on four cores. At 30 keys a second, Station Row took 11.2 s up to 320 by 90, 11.5 s at
  400 by 110, and 27.6 s at 500 by 150. At 60 a second, it took 12.2 s at 320 by 90. With no key held,
  every size kept time, and so did 480 by 135 at 8 keys a second.

### For the owner to decide

1. **Backing up can cost the ribbons that she holds, with no time to react.** In the morning, dance
   `d` 3, `x` 3.5, `a` 4, `z` 5.5, `d` 10.5, `s` 16.5, `a` 22.5, `s` 29, `b` 29.3. She lands just past
   the corner of Chapel St with a beam on a drummer. The pause shows that beam, but she can't move in
   a pause. The first tick, 0.05 s after Space, takes her from 9 ribbons to 6. In the three dances that
   win all 27, a `b` at 8 to 9% of the ticks dazzles a drummer at once. Should she be able to change
   her pose in the pause, or have a moment's grace?
2. **A `b` that comes too late is spent for no second go.** This is the open question in NOTES.md.
   Dance `d` 3, `x` 3.5, `a` 4, `s` 5, `b` 11.2. She has been in Market Ave for one tick, so Station
   Row is settled with 2 ribbons. The screen only says "Settled" once the back-up has been used.
3. **A book that's emptied in an editor may stop the records.** README.md says "delete it or empty
   it". If that leaves a line break, as `echo > FILE` does, the game says that records can't be kept,
   and saves none until the file is deleted. A test expects this. Should a blank file count as empty?
4. **A failed save loses that parade's record,** as NOTES.md says. With another game's save held up
   for over 3 s, or a missing folder, the map says "Records weren't saved", and there's no way to try
   again.

### What I tried

All but the last of these used the built program, on a real terminal.

- **Backing up.** The ticket's cases 1 and 3, to the map. `b` at the title and in the march, `B`,
  Alt-B and Ctrl-B, several in one pause, at the start, into a settled block, and after `r`.
- **The book,** with 23 games finishing whole parades at about the same time. Links (relative,
  dangling, looping, hard, and in the home folder), and two games that share a book through a link. A
  book that's cut short, has a key twice, has a byte-order mark or a huge record, or is deleted or
  replaced during the march. A pipe, a 250-letter name, and odd or missing home folders.
- **A save that waits for another.** It gave up after 3 s, and the map still had its full second.
- **The terminal.** Ctrl-Z for 15 s, hanging up, no terminal, bad arguments, resizing from 1 by 1 to
  300 by 90, and the pace by the clock at six sizes.
- **In tests that I didn't commit.** A `b` at every tick of the three perfect dances. That this
  block's judge, or the arrow to them, shows at every step, under each sun, at six sizes.

## 2027-01-07, a second look, at 0cbb144

I found no new bug. The code hasn't changed since the review above, so its bug and its four questions
are still open.

### For the owner to decide

1. **A dazzle in a settled block can cost the next block's ribbons.** In the morning, dance `d` 3,
   `x` 3.5, `a` 4, `z` 5.5, `d` 10.5, `s` 16.5, `a` 22.5, `s` 29, `a` 36.5, `b` 37. She holds one
   ribbon of Bakers Lane, and backs into Chapel St, where the row says "Settled". She dazzles the band
   there, for the last time at 40.3. At 41.9 she's back in Bakers Lane before that has worn off, and
   goes from 10 ribbons to 9. That's the rule that README.md calls proved. But the title says "Dazzle
   a drummer there", and NOTES.md says "In a settled block, a dazzle takes back no ribbons at all".
   Should a dazzle that she carries into a block take its ribbons? If so, those two could say it.
2. **A slow connection slows the march, even at 80 by 24.** It's like the bug above, but takes no held
   key and no huge terminal. Dance `d` 0 in the morning, which takes 121 s on a fast terminal. On a
   pseudo-terminal that was read slowly, it took these times:

   | Terminal | Read at about | The parade took |
   |-|-|-|
   | 80 by 24, 256 colors | 28 KB/s | 206 s |
   | 120 by 35, 256 colors | 79 KB/s | 138 s |
   | 200 by 50, true color | 167 KB/s | 181 s |
   | 200 by 50, true color | 104 KB/s | 290 s |

   I read the map at the two larger sizes. The score was the same, and it said "20.3s late", as it
   does after 121 s. I don't call this a bug, since the other choice is to march on through frames
   that the player never sees. Which is wanted?
3. **The title doesn't warn of a book that can never be saved.** With `--records book/`, or
   `--records=~/book`, whose `~` bash leaves as it is, the title says "No morning records yet". The
   player only learns otherwise on the map, when that parade's record is lost. Should the title say
   that the book's folder is missing?
4. **With NO_COLOR, nothing says which part a beam comes from,** though each part has its own ribbon.
   All the beams and panels look alike. Shadows, faces and booths keep their own glyphs. Is that enough?

### What I tried

All but the last of these used the built program, on a pseudo-terminal.

- **Whole dances by the clock.** The perfect dance under each sun won its 27 ribbons and its known
  applause. The ticket's case 2 came out as given, and a `b` after one tick made her "0.1s late".
- **Terminals.** Ten settings of TERM, NO_COLOR, a whole parade in 16 colors, a size of 0 by 0, a slow
  line, and the map at 81 by 25 and 132 by 43. Stopping the game between its last ticks left the map
  its full second.
- **Keys that aren't hers.** Other terminals' arrows and function keys, a paste, bad UTF-8, escape
  sequences that are cut short, and 1,200 arrows at once. None was taken for a letter.
- **A real save that's interrupted.** A kill before the sync, at the rename and after it, a failed sync
  or rename, and a limit on file size. Each left a whole book, with no record lowered. If only the
  folder's sync fails, the map says "Records weren't saved", though they were. SIGTERM or SIGHUP
  during a slow save drops that parade's record, and Ctrl-C lets the save finish.
- **The book's place.** Paths with `..`, a leading dash or bytes that aren't UTF-8, a linked home
  folder, and a folder that's made or swapped during the march. A private book stayed private, a
  reformatted one was read, and neighbors named like lock or backup files were left alone.
- **In tests that I didn't commit.** From 80 by 24 to 240 by 73, the sun's label never covers this
  block's judge during the march. None of 600 poses that were held all the way won anything. No two
  marchers ever share a tile.
