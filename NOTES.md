# Notes

## Rules that must always hold
1. Every note is true of the night that really happened.
2. The notes allow exactly one answer to each question, and that's the answer the game accepts.
3. No baby is ever in two places at once, and no baby goes missing.
4. A hint's notes really rule out a possibility that I haven't crossed out yet. A hint never rules
   out the truth, and there's always one while my answers aren't right.
5. Narrowing never hides a note that matches, and never gives away more than the notes say.
6. Opening a note shows what really came just before and after it, however the list is narrowed.
7. Choosing names and then taking the choice back leaves my crosses exactly as they were.
8. Every question always has a name left, and marking one never changes another.
9. Resizing the window never changes my game.
10. If all that I've pencilled is true, so is all that the pencil shows, at every note. A name that the
    game filled in doesn't count as one that I've pencilled.
11. The pencil never shows one baby or one sleeper in two cribs at once, whatever I write.
12. Writing, or filling in a name, never changes my marks or a hint, and never tells me whether I'm right.
13. Replacing a name is never refused because of a third name that would go with the old one.
14. Widening the list right after I've written has me on that note as soon as it's listed. The list has
    just the notes that match, so while it still hides mine, another is selected.

## Other rules that a player would notice

### The night
- Exactly one baby has the early bottle.
- The family has one sleeper of each of five colors, and a change is always into one that nobody has on.
- A night runs from 9 pm to 6 am. No note names a baby after 3 am, and the bottle comes at 4 am
  or later, with at least one move still to come.
- A night comes out by following cribs and sleepers and by elimination, and never without the
  sleepers. It's never necessary to argue from which sleepers were free.
- No sentence appears twice in a night, and small talk names no crib, color or baby.

### The list
- A crib or sleeper filter matches the notes whose words have that crib or color. Filters combine.
  So a sleeper's filter hides a change out of it that names only the crib and the new color.
- My place is the note that I last moved to, opened, or wrote or rubbed out at, which is the night's last
  if the list was empty. Narrowing and a refused entry don't change it. While the list hides it, the next
  listed note is selected, or else the last.
- An open note has two neighbors on each side on a roomy screen, and otherwise one. If those don't
  fit, the headings go and the open note is highlighted. If they still don't, they scroll.

### Marks, answers and hints
- A choice lies on top of a question's crosses, and answers and hints go by the marks that show. Space
  chooses even a crossed name. On a name that crosses alone have left as the only one, it changes no mark.
- x on the chosen name takes the choice back and crosses that name out. x on another name brings that
  one back and ends the choice, and what then shows is the question's crosses.
- If crossing a name out would leave none, the other two come back.
- A hint stays, with its notes starred, until its name is crossed out. Asking again repeats it, and
  doesn't count as another. Asking when the sheet is already right hands it in.
- A hint is a whole argument, however long, and doesn't build on what's already crossed out. Read as if
  they were the whole night, its notes still allow the true answers.
- With no hint, the verdict on an unfinished or wrong answer stays until Space, x or i.
- A refusal, or a verdict while there's a hint, covers the status only until the next key, which still
  does its own job. The notes stay put. The mouse, a resize, Ctrl-L and Ctrl-Z don't count as keys.
- The replay names the bottle's baby all night, so that they can be followed.

### The pencil
- Only writing a name, new or in place of another, brings a third name, and only at the note that I'm on.
  If that would put its baby in two cribs at another note, it's left out in silence, and mine is accepted.
- A third name looks, travels and is rubbed out like any other, and counts as one of the two at another
  note. It can be in the way of an entry.
- A third name stays only while, at some note that it reaches, the other two cribs have names that I
  wrote, or third names that stay without its help. So rubbing out one name can take several with it.
- Replacing a name gives just what rubbing it out and then writing the new one gives. If the new one
  would be refused even then, the old name and every third name stay.
- An entry can clash at any note that it would reach, but not with the one that it would replace, and not
  at bedtime, before the first note. A refusal gives the clash nearest the note that I'm on: on a tie the
  earlier note, and then the crib nearest the window.
- The pencil and the sheet each have a cursor of their own. Digits write only while the pencil is out.
- Once the night is solved, w does nothing. Another night starts with the pencil away, and nothing written.

### The screen and the terminal
- From 50 by 16 up, the marks or else the pencilled cribs and the digits' meanings, any hint or refusal
  and the list's selected note are always whole. To make room, the key line first keeps just its last
  keys, on one row. Then a long note runs on under its number. Only for a hint of five rows does the
  title bar go.
- The key line never breaks between a key and its word. From 78 columns up it has one row, so Enter
  gives way to w until there are 88.
- Each help is whole at 80 by 24.
- While the window is too small, only q and Ctrl-C act, and not even Ctrl-Z or the mouse. Once it's
  large enough, the game is scrolled to the same place as before.
- Alt and a key reads as Esc and that key, unless the pair begins something that a terminal sends, as
  Esc and `[` or `O` do.
- q prints its line once the terminal is put back. Ctrl-C and signals print nothing.
