# Notes

## Rules that must always hold
1. Every note is true of the night that really happened.
2. The notes allow exactly one answer to each question, and that's the answer the game accepts.
3. No baby is ever in two places at once, and no baby goes missing.
4. A hint's notes really rule out a possibility that I haven't crossed out yet. A hint never rules
   out the truth, and there's always one while my answers aren't right.
5. Narrowing never hides a note that matches, and never gives away more than the notes say.
6. Opening a note shows what really came just before and after it, however the list is narrowed.
7. Choosing names and then taking the choice back leaves my crosses exactly as they were.
8. Every question always has a name left, and marking one never changes another.
9. Resizing the window never changes my game.

## Other rules that a player would notice
- Every move and change of clothes is written down, though a parent may be unsure which way two
  babies went back. Exactly one baby has the early bottle.
- The family has one sleeper of each of five colors, and a change is always into one that nobody has on.
- A night runs from 9 pm to 6 am. No note names a baby after 3 am, and the bottle comes at 4 am
  or later, with at least one move still to come.
- A night comes out by following cribs and sleepers and by elimination, and never without the
  sleepers. It's never necessary to argue from which sleepers were free.
- No sentence appears twice in a night, and small talk names no crib, color or baby.
- A crib or sleeper filter matches the notes whose words have that crib or color. Filters combine.
  So a sleeper's filter hides a change out of it that names only the crib and the new color.
- An open note has two neighbors on each side on a roomy screen, and otherwise one. If those don't
  fit, the headings go and the open note is highlighted. If they still don't, PgUp and PgDn scroll.
- A choice lies on top of a question's crosses. Space chooses a name, even a crossed one, moves the
  choice, or takes it back. On a name that crosses alone have left as the only one, it changes no mark.
- x on the chosen name takes the choice back and crosses that name out. x on another name brings that
  one back and ends the choice, and what then shows is the question's crosses.
- If crossing a name out would leave none, the other two come back.
- Answers and hints go by the marks that show. Space or x puts away the verdict on a wrong answer.
- Choosing a baby for one crib doesn't cross them out for the others.
- A wrong answer costs nothing, and doesn't say which part is wrong.
- A hint goes by the player's sheet, so it argues against a wrong choice. It stays, with its notes
  starred, until its name is crossed out. Asking again repeats it, and doesn't count as another.
- A hint is a whole argument, however long, and doesn't build on what's already crossed out.
- Read as if they were the whole night, a hint's notes still allow the true answers.
- Asking for a hint when the sheet is already right hands it in.
- From 50 by 16 up, the marks, any hint and the list's selected note are always whole. To make room,
  the key line first keeps just its last keys, on one row. Then a long note runs on under its number.
  Only for a hint of five rows does the title bar go.
- The key line never breaks between a key and its word.
- The replay names the bottle's baby all night, so that they can be followed.
- While the window is too small, only q and Ctrl-C act, and not even Ctrl-Z or the mouse. Once it's
  large enough, the game is back exactly as it was, and scrolled to the same place.
- Esc and a quick second key are two keys, so Alt and a key reads as Esc and that key.
- Nothing is saved. A night's level and number are enough to play it again, and q prints them once the
  terminal is put back. Ctrl-C and signals print nothing.
