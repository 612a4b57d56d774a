# Reviews

## 2027-01-07, at dde4283

One bug, which takes a very large terminal. I found no wrong score and no lost record.

### Bug: a held key slows the march on a very large terminal

- **Input.** Run the built game on a terminal of 480 by 135, which is a 4K screen with an 8 by 16
  font. Press Enter, and hold `s`, so that it repeats 30 times a second. She's already still, so the
  key changes nothing about the dance.
- **The right answer.** The parade takes as long as it does with no key held, which is 106.6 s at that
  size, and 11.2 s for Station Row. SPEC.md says that it "moves at a steady pace", and rule 6 of
  NOTES.md lets only a dazzled drummer slow it. README.md invites a larger terminal, and it's natural
  to hold a key down to spin or to sidestep.
- **What it did.** The parade took 182 s, and the map said "5.8s late", just as it did after 106.6 s.
  In shorter runs, Station Row took 27.5 s with `s` held, and 17.7 s with Up held. So the pace lurches
  as a key is held and let go, and a player can set records in slow motion.
- **Where it begins.** This depends on the machine. These times are from a pseudo-terminal that was
  read at once, on four cores. At 30 keys a second, Station Row took 11.2 s up to 320 by 90, 11.5 s at
  400 by 110, and 27.6 s at 500 by 150. At 60 a second, it took 12.2 s at 320 by 90. With no key held,
  every size kept time, and so did 480 by 135 at 8 keys a second.

### For the owner to decide

1. **Backing up can cost the ribbons that she holds, with no time to react.** In the morning, dance
   `d` 3, `x` 3.5, `a` 4, `z` 5.5, `d` 10.5, `s` 16.5, `a` 22.5, `s` 29, `b` 29.3. She lands just past
   the corner of Chapel St with a beam on a drummer. The pause shows that beam, but she can't move in
   a pause. The first tick, 0.05 s after Space, takes her from 9 ribbons to 6. In the three dances that
   win all 27, a `b` at 8 to 9% of the ticks dazzles a drummer at once. Should she be able to change
   her pose in the pause, or have a moment's grace?
2. **A `b` that comes too late is spent for no second go.** This is the open question in NOTES.md.
   Dance `d` 3, `x` 3.5, `a` 4, `s` 5, `b` 11.2. She has been in Market Ave for one tick, so Station
   Row is settled with 2 ribbons. The screen only says "Settled" once the back-up has been used.
3. **A book that's emptied in an editor may stop the records.** README.md says "delete it or empty
   it". If that leaves a line break, as `echo > FILE` does, the game says that records can't be kept,
   and saves none until the file is deleted. A test expects this. Should a blank file count as empty?
4. **A failed save loses that parade's record,** as NOTES.md says. With another game's save held up
   for over 3 s, or a missing folder, the map says "Records weren't saved", and there's no way to try
   again.

### What I tried

All but the last of these used the built program, on a real terminal.

- **Backing up.** The ticket's cases 1 and 3, to the map. `b` at the title and in the march, `B`,
  Alt-B and Ctrl-B, several in one pause, at the start, into a settled block, and after `r`.
- **The book,** with 23 games finishing whole parades at about the same time. Links (relative,
  dangling, looping, hard, and in the home folder), and two games that share a book through a link. A
  book that's cut short, has a key twice, has a byte-order mark or a huge record, or is deleted or
  replaced during the march. A pipe, a 250-letter name, and odd or missing home folders.
- **A save that waits for another.** It gave up after 3 s, and the map still had its full second.
- **The terminal.** Ctrl-Z for 15 s, hanging up, no terminal, bad arguments, resizing from 1 by 1 to
  300 by 90, and the pace by the clock at six sizes.
- **In tests that I didn't commit.** A `b` at every tick of the three perfect dances. That this
  block's judge, or the arrow to them, shows at every step, under each sun, at six sizes.
