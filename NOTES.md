# Notes

## Open questions
- What if I write while the list is empty, and then widen it only part of the way? Rule 14 says that I
  stay on the night's last note, but the list may still hide it. For now the list has just the notes that
  match, and selects its last, and I'm back on my note as soon as it's listed. On restless night 1, narrow
  to blue and 9 pm, and press w, 2 and H: note 18 is selected. After Esc, it's note 24.

## Rules that must always hold
1. Every note is true of the night that really happened.
2. The notes allow exactly one answer to each question, and that's the answer the game accepts.
3. No baby is ever in two places at once, and no baby goes missing.
4. A hint's notes really rule out a possibility that I haven't crossed out yet. A hint never rules
   out the truth, and there's always one while my answers aren't right.
5. Narrowing never hides a note that matches, and never gives away more than the notes say.
6. Opening a note shows what really came just before and after it, however the list is narrowed.
7. Choosing names and then taking the choice back leaves my crosses exactly as they were.
8. Every question always has a name left, and marking one never changes another.
9. Resizing the window never changes my game.
10. If all that I've pencilled is true, so is all that the pencil shows, at every note. A name that the
    game filled in doesn't count as one that I've pencilled.
11. The pencil never shows one baby or one sleeper in two cribs at once, whatever I write.
12. Writing, or filling in a name, never changes my marks or a hint, and never tells me whether I'm right.
13. Replacing a name is never refused because of a third name that would go with the old one.
14. Widening the list right after I've written never moves me off that note.

## Other rules that a player would notice
- Every move and change of clothes is written down, though a parent may be unsure which way two
  babies went back. Exactly one baby has the early bottle.
- The family has one sleeper of each of five colors, and a change is always into one that nobody has on.
- A night runs from 9 pm to 6 am. No note names a baby after 3 am, and the bottle comes at 4 am
  or later, with at least one move still to come.
- A night comes out by following cribs and sleepers and by elimination, and never without the
  sleepers. It's never necessary to argue from which sleepers were free.
- No sentence appears twice in a night, and small talk names no crib, color or baby.
- A crib or sleeper filter matches the notes whose words have that crib or color. Filters combine.
  So a sleeper's filter hides a change out of it that names only the crib and the new color.
- My place is the note that I last moved to, opened, or wrote or rubbed out at. Narrowing and a refused
  entry don't change it. While the list hides it, the next listed note is selected, or else the last.
- Writing while the list is empty makes the night's last note my place.
- An open note has two neighbors on each side on a roomy screen, and otherwise one. If those don't
  fit, the headings go and the open note is highlighted. If they still don't, PgUp and PgDn scroll.
- A choice lies on top of a question's crosses. Space chooses a name, even a crossed one, moves the
  choice, or takes it back. On a name that crosses alone have left as the only one, it changes no mark.
- x on the chosen name takes the choice back and crosses that name out. x on another name brings that
  one back and ends the choice, and what then shows is the question's crosses.
- If crossing a name out would leave none, the other two come back.
- Answers and hints go by the marks that show. With no hint, the verdict on an unfinished or wrong
  answer stays until Space, x or i.
- Choosing a baby for one crib doesn't cross them out for the others.
- A wrong answer costs nothing, and doesn't say which part is wrong.
- A hint goes by the player's sheet, so it argues against a wrong choice. It stays, with its notes
  starred, until its name is crossed out. Asking again repeats it, and doesn't count as another.
- While there's a hint, the verdict on an unfinished or wrong answer covers its words until the next
  key, just as a refusal does. That key still does its own job, and the notes stay put.
- A hint is a whole argument, however long, and doesn't build on what's already crossed out.
- Read as if they were the whole night, a hint's notes still allow the true answers.
- Asking for a hint when the sheet is already right hands it in.
- While the pencil is out, the cribs show its entries for the moment just after the open or selected
  note, or the morning if the list is empty. The digits' meanings take the place of the bottle's marks.
- An entry is one name or one color. It follows its baby through every sure move, both ways, whatever
  the list hides. It stops at a muddle of its crib, and a color also stops at a change whose words name
  its crib or that color. No color is filled in, by elimination or after a change.
- When I write a name, new or in place of another, and just one crib then has no name at the note that
  I'm on, the remaining baby is filled in there, unless that entry would be refused. There's no message,
  and the highlight stays put. Nothing else fills one in: not rubbing out, a color, a refused entry,
  moving through the notes or another third name.
- A third name that would put its baby in two cribs at another note is left out in silence. My own name
  is accepted, and the third crib stays blank.
- A third name looks, travels and is rubbed out like any other, and counts as one of the two at another
  note. It can be in the way of an entry.
- A third name stays only while, at some note that it reaches, the other two cribs have names that I
  wrote, or third names that stay without its help. So it goes with the names that it came from, and
  rubbing out or replacing one name can take several with it.
- Wherever an entry shows, its own digit rubs it out everywhere, and another of its kind replaces it
  everywhere.
- Replacing a name gives just what rubbing it out and then writing the new one gives. If the new one
  would be refused even then, I get that refusal, and the old name and every third name stay.
- An entry is refused if, at a note that it would reach, a name or a color would be in two cribs, or a
  crib would have two colors. The entry that it would replace doesn't count, and neither does bedtime,
  before the first note. Any other is accepted in silence, even one that the notes rule out.
- A refusal changes nothing. It gives the clash nearest the note that I'm on: on a tie the earlier note,
  and then the crib nearest the window. It covers the status, even a hint's words, until the next key,
  and the hint's notes stay listed and starred. The mouse, a resize, Ctrl-L and Ctrl-Z don't count as keys.
- While the pencil is out, Space and x do nothing, and a and i put it away first. Putting it away keeps
  every entry, and both cursors keep their places. While it's away, digits write nothing.
- Once the night is solved, w does nothing. Another night starts with the pencil away, and nothing written.
- From 50 by 16 up, the marks or else the pencilled cribs and the digits' meanings, any hint or refusal
  and the list's selected note are always whole. To make room, the key line first keeps just its last
  keys, on one row. Then a long note runs on under its number. Only for a hint of five rows does the
  title bar go.
- The key line never breaks between a key and its word. From 78 columns up it has one row, so Enter
  gives way to w until there are 88.
- Each help is whole at 80 by 24.
- The replay names the bottle's baby all night, so that they can be followed.
- q quits at once, even with names pencilled in.
- While the window is too small, only q and Ctrl-C act, and not even Ctrl-Z or the mouse. Once it's
  large enough, the game is back exactly as it was, and scrolled to the same place.
- Esc and a quick second key are two keys, so Alt and a key reads as Esc and that key. The exception
  is a pair that begins something that a terminal sends, such as Esc and `[` or `O`.
- Esc, P and a digit that arrive together begin a terminal's reply too, so they wait, along with any
  characters typed after them. They act after a second with no key, or at once at a key such as an arrow,
  Tab or Enter. If `$`, `+`, `!` or `\` came meanwhile, it's a reply, and none of it acts.
- Nothing is saved. A night's level and number are enough to play it again, and q prints them once the
  terminal is put back. Ctrl-C and signals print nothing.
