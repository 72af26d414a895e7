# Reviews

## 2027-01-09, of 033fdfc (a second look at the same code)

I found no new bug. The one in the review below, with Esc, P and a digit, is still there.

### For the owner to decide

All are small, and none loses a mark or an entry.
1. **Esc can jump away from the note that I've just pencilled at.** On restless night 1, press s, w
   and 1. Note 12 is selected, and the window crib shows `Ada in ?`. Press Esc: note 1 is selected,
   and every crib shows `? in ?`, as if the entry had gone. Esc stays on a note that I moved to or
   opened, but not on one that narrowing chose. It looks deliberate, but NOTES.md doesn't give the rule.
2. **Answering too soon covers a hint's words.** On restless night 1, press i and a. The hint's notes
   stay listed, but the status says `Choose one name for each crib…`, and not what they rule out.
   Browsing doesn't put that away, and with the pencil out neither does Space or x. i brings the words
   back. NOTES.md says that a hint stays until its name is crossed out, and names only a refusal as covering it.
3. **Home, End, PgUp and PgDn don't move through the notes while one is open,** though ↑ and ↓ do.
   The help says of ↑ and ↓, "Move through the notes. So do PgUp, PgDn, Home and End."
4. **On the least screen, the open note itself can be cut short.** On sleepless night 1 at 50 by 16,
   open note 17. Note 16 is whole, and note 17 stops at "It's from". The title does say `PgDn for more`.
   NOTES.md promises a whole note only in the list.

### What I tried

The last review went through the dealer, the hints' logic and the pencil, so I took the rest.
- Played 48,000 random steps of the built game on 160 nights, against my own model of the sheet, the
  verdict, the hint's life and count, the filters and the open note. They had 1,693 hints, and solved
  120 of the nights, whose replays I then browsed. They mixed in the wheel, clicks, the paging keys, keys
  pressed under a menu, and sizes from 50 by 16 to 130 by 45, mostly near the layout's limits.
  The screen always agreed, and the marks, the status and the list's selected note were always whole.
  PgDn reached the rest of the neighbors in all 687 scrolling notes that I paged through.
- Read 6,000 nights with numbers above the random ones. With a solver of my own, none came out without
  the sleepers. The clock always rose, no name came after 3 am, the one bottle came at 4 am or later
  with a sure move after it, and no parent wrote about themselves by name.
- Sent 288 pairs of keys together and apart: Esc before each of the game's keys, in the list, an open
  note, the help and the menu, and each key before Enter, Esc, ↓, 1 and ?. The screens were the same.
- Held keys down: 10,000 arrows took 6 s, 8,000 pencil keys 4 s, and 300 new nights under 1 s, all within 6 MB.
- By hand: keys typed before the first screen, keys after q, TERM, INT, HUP and QUIT in a large and
  a small window, closing the terminal, NO_COLOR, odd TERM and LANG settings, an old terminal's mouse
  reports, and windows of 0 by 0, 5000 by 16 and 50 by 5000.

## 2027-01-09, of d6860e7 (the third name)

One small bug, in reading keys. I found none in the nights, the hints or the pencil.

### The bug

**Esc, P and a digit are all lost if they arrive together.** It's rare, since it takes a slow link or
a script, and it changes nothing in the game.
- Input: on restless night 1, press w and s. Then send Esc, `P` and `1` in one write, as
  `tmux send-keys -H 1b 50 31` does.
- Right: the sleeper filter goes, the parent is Dad, and Ada is in the window crib. That's what the
  keys do one at a time, and NOTES.md says that Esc and a quick second key are two keys.
- Seen: nothing happens, and later keys don't bring them back. The same goes for `2`, and `1`, Tab, `2`
  after the `P` wrote neither name. A small `p` works, and so does `P` before Enter, `c` or `q`.

### For the owner to decide

Each is as NOTES.md says, and the first two are its open questions. All are on restless night 1.
1. **Rubbing out one name can take others, far away, without a word.** Do the ticket's cases 1 and 2,
   and rub out Ada at note 9. The filled-in Bo goes from every note, and the filled-in Ada from the
   later ones, though both are right. Writing Ada again brings back only Bo. The ticket doesn't ask for this.
2. **A third name can be left out, without a word.** Write Bo by the window at note 1, and do case 1.
   The door crib stays blank, where the ticket says to fill it in. Only pressing 2 there says why.
3. **Once the third name is there, none of the three can be replaced.** After case 1, 2 on the middle
   crib is refused with `You have Bo in the door crib at note 9.`, though the player never wrote Bo.
   One has to rub out first. The ticket allows this, but it's the likeliest way to mend a slip.
4. **q loses all that's pencilled, at once.** It's next to w, 1, 2 and Tab, which are the pencil's keys.
   Quitting at once was settled before there was a pencil. The printed options bring back just the night.

### What I tried

- Dealt all 300,000 random nights, and took every hint on 14,700 of them. Nothing panicked. No hint
  took over 35 ms, and the longest had 24 notes.
- Solved 9,000 nights from their English, with a solver of my own. Each had one answer and no repeated
  sentence. Each hint, read by itself, ruled its name out and allowed the true answers.
- Played 21,000 random steps of the built game in tmux, against my own model of the pencil and the
  list: writing, rubbing out, narrowing, opening, hints, menus, and resizes through windows that are too
  small. They had about 700 third names and 2,500 refusals, and the screen always agreed.
- By hand: the mouse, a paste, odd bytes, Ctrl-Z with a resize, leaving a night and playing it again, bad
  options, the largest night number, a window of 1000 by 500, no terminal, and piping it into itself.
- Planted three slips in a copy of src/game.stet: a hint wipes the pencil, closing a note writes a
  name, and colors are never written. All 101 claims were still proved, and a test failed. So README.md
  should say that the pencil's proofs cover one write at a time, and not the rest of the game's use of it.
