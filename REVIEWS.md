# Reviews

## 2027-01-09, of d6860e7 (the third name)

One small bug, in reading keys. I found none in the nights, the hints or the pencil.

### The bug

**Esc, P and a digit are all lost if they arrive together.** It's rare, since it takes a slow link or
a script, and it changes nothing in the game.
- Input: on restless night 1, press w and s. Then send Esc, `P` and `1` in one write, as
  `tmux send-keys -H 1b 50 31` does.
- Right: the sleeper filter goes, the parent is Dad, and Ada is in the window crib. That's what the
  keys do one at a time, and NOTES.md says that Esc and a quick second key are two keys.
- Seen: nothing happens, and later keys don't bring them back. The same goes for `2`, and `1`, Tab, `2`
  after the `P` wrote neither name. A small `p` works, and so does `P` before Enter, `c` or `q`.

### For the owner to decide

Each is as NOTES.md says, and the first two are its open questions. All are on restless night 1.
1. **Rubbing out one name can take others, far away, without a word.** Do the ticket's cases 1 and 2,
   and rub out Ada at note 9. The filled-in Bo goes from every note, and the filled-in Ada from the
   later ones, though both are right. Writing Ada again brings back only Bo. The ticket doesn't ask for this.
2. **A third name can be left out, without a word.** Write Bo by the window at note 1, and do case 1.
   The door crib stays blank, where the ticket says to fill it in. Only pressing 2 there says why.
3. **Once the third name is there, none of the three can be replaced.** After case 1, 2 on the middle
   crib is refused with `You have Bo in the door crib at note 9.`, though the player never wrote Bo.
   One has to rub out first. The ticket allows this, but it's the likeliest way to mend a slip.
4. **q loses all that's pencilled, at once.** It's next to w, 1, 2 and Tab, which are the pencil's keys.
   Quitting at once was settled before there was a pencil. The printed options bring back just the night.

### What I tried

- Dealt all 300,000 random nights, and took every hint on 14,700 of them. Nothing panicked. No hint
  took over 35 ms, and the longest had 24 notes.
- Solved 9,000 nights from their English, with a solver of my own. Each had one answer and no repeated
  sentence. Each hint, read by itself, ruled its name out and allowed the true answers.
- Played 21,000 random steps of the built game in tmux, against my own model of the pencil and the
  list: writing, rubbing out, narrowing, opening, hints, menus, and resizes through windows that are too
  small. They had about 700 third names and 2,500 refusals, and the screen always agreed.
- By hand: the mouse, a paste, odd bytes, Ctrl-Z with a resize, leaving a night and playing it again, bad
  options, the largest night number, a window of 1000 by 500, no terminal, and piping it into itself.
- Planted three slips in a copy of src/game.stet: a hint wipes the pencil, closing a note writes a
  name, and colors are never written. All 101 claims were still proved, and a test failed. So README.md
  should say that the pencil's proofs cover one write at a time, and not the rest of the game's use of it.
