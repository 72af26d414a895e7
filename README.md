# Which Baby Was That

A gentle deduction game for the terminal. Ada, Bo and Cleo look exactly alike, and their parents were up all night. Read the notes that they left, and work out which triplet is now in which crib, and who has already had the early bottle.

     6 11:07 pm Mom The one in blue is Ada. I'd know that hiccup anywhere.
    12  1:21 am Mom Changed the one in blue into red. Don't ask.
    22  5:10 am Dad The one in red has gone sideways in the window crib.

Every note is true, and every move and change of clothes is written down. Find a name, and follow that baby by crib or by sleeper. You never need to guess.

## Playing

    stet build
    tmp/main                                # a random quiet night
    tmp/main --level restless --night 1     # the same night every time

A night is `quiet` (14 notes), `restless` (24) or `sleepless` (36). On the last two, a parent sometimes isn't sure who went back where. The game looks best at 80 by 24 or more, and needs 50 by 16. In a smaller window it says so, and waits until there's room.

| Key | What it does |
|-|-|
| ↑ ↓ | Move through the notes |
| Home, End | Go to the first or last note in the list, or of the whole night if a note is open |
| PgUp, PgDn | Page through the list, or scroll an open note that doesn't fit |
| Enter | Open a note, to see what came just before and after |
| c, s, h, p | Narrow by crib, sleeper, hour or parent. Capitals go back |
| Esc | Close a note, or show all the notes again |
| ← →, Tab | Move along the names under the cribs |
| Space | Choose that name, or take the choice back. Your crosses are kept under it |
| x | Cross that name out, or bring it back |
| a | Answer. Once you're right, the cribs replay the night as you move through the notes |
| i | Get a hint: the notes that rule out a name. An answer that isn't right covers its words only until the next key |
| w | Take the pencil out, or put it away |
| ?, n, q | Help, another night, quit. Quitting prints the options that play this night again |

Keys that arrive together, as over a slow link, do what they would one at a time. But Esc, `P` and a digit are also how a terminal begins a reply, so the game waits to see which they are. They act, with any characters that you type after them, once you pause for a second or press a key such as an arrow, Tab or Enter. If `$`, `+`, `!` or `\` comes before then, it's all taken for a reply, and ignored.

### The pencil

The sheet is for the morning, and the pencil is for the middle of the night. While it's out, the cribs show what you've pencilled in for the moment just after the open or selected note, as in `Cleo in yellow` or `? in ?`. If the list is empty, they show the morning.

| Key | What it does while the pencil is out |
|-|-|
| ← →, Tab | Move to another crib |
| 1, 2, 3 | Pencil in Ada, Bo or Cleo, in place of any other name |
| 4 to 8 | Pencil in red, yellow, green, blue or purple, in place of any other color |
| The same digit | Rub that entry out, everywhere |
| a, i | Put the pencil away, and then answer or get a hint |
| ? | Explain the pencil |

Browsing works as usual, and Space and x do nothing. Writing or rubbing out keeps your place at that note, just as moving to it does, so you're still there after Esc shows all the notes.

The game does the copying, and you do the reasoning. An entry follows its baby forward and backward through every move that the parent is sure of. It stops where they aren't sure who went back in its crib. A color also stops at a change of clothes that names its crib or that color.

When you write a name, and just one crib then has no name at that note, the game fills in the third. It's like any other name: it follows its baby, perhaps further than the other two, it counts as one of the two at another note, it can be in the way, and its own digit rubs it out. Only writing a name brings one, and only at the note that you're on. Colors are never filled in.

A third name is left out if it would put its baby in two cribs at another note. And it goes when you rub out a name that it came from, unless two names at another note still leave it, so a mistake that you've rubbed out leaves nothing behind.

To correct a name, just write the new one over it. That's the same as rubbing the old one out first, so a third name that came from it is never in the way. If the new one is refused even so, nothing changes.

An entry is refused if it would put a name or a color in two cribs, or two colors in one, and the status then says what's in the way. Any other is accepted, even if the notes rule it out.

## How sure it is

**Proved,** of the game's state. No proof reaches the screen, the keys or the English.

The night and the sheet:
- Each baby is in exactly one crib at every moment.
- A sheet is judged right exactly when all four answers are the true ones. Handing in a wrong one gives the verdict and puts the pencil away, and changes nothing else.
- Each question always has a name left, and marking one question leaves the others alone.
- Choosing a name, moving the choice or taking it back never changes the crosses under it.
- The replay stays locked until you've handed in a right sheet, and marking a name never hands it in. The replay then shows the nursery just after the open or selected note, however the list is narrowed, or the morning if the list is empty.
- Without a right sheet, no code can get more from a dealt night than its notes and the four answers that follow from them. The screen's code can't even ask for an answer, though it could work one out from the notes.
- Asking for a hint gives one until the sheet is right. It's about a name that's still left on the sheet, and never about a true answer.

The list:
- It has exactly the notes that match the filter, or the hint's notes, in order. `is_wanted` in src/filter.stet says what matches.
- Narrowing to one crib never hides a note that puts a different baby there. Narrowing to one sleeper never hides a note that puts it on a different baby, but may hide one that takes it off.
- Opening a note opens the selected one, and it steps through the whole night, whatever the filter hides.

The pencil:
- If all that you've pencilled is true, so is all that it shows, at every note. That includes the third names, even after you've rubbed out a wrong name.
- It never shows one baby or one sleeper in two cribs at once, whatever you write.
- Writing adds only your entry and, if that's a name, perhaps a third name at the same note.
- If writing a name leaves just one crib with no name at that note, the third is filled in, unless it would clash with another entry.
- An entry is only refused for clashing with one of yours or a third name, and then the pencil is unchanged.
- A true name is never refused if the other names that you've written are true, however wrong the one that it replaces was.
- Writing, and any third name that it brings, never changes a mark, a hint or the verdict.
- After you write or rub out, any filter that lets that note through has it selected. A refused entry leaves your place as it was.
- Taking the pencil out or putting it away with w changes nothing else.

The rest of the pencil is only tested:
- That your entry gets written, and goes as far as it should and no further.
- That entries and third names stay as long as they should, and that the right one is replaced.
- That replacing a name, true or not, gives just what rubbing it out and then writing the new one does.
- That browsing or asking for a hint doesn't add or remove an entry.
- That a refusal gives the nearest clash.

**Checked each time,** with a solver that's proved to overlook no way that the night could have gone. The game is proved to hold no night or hint that would fail these:
- Before a night is played, that every note is true, and that the notes allow just one answer to each question.
- Before a hint is shown, that its notes rule the name out, whichever of the other notes you believe.

Those are about what a note means, which `allows` in src/events.stet defines.

**Only tested:**
- That dealing a night and finding a hint finish, and pass those checks. The proofs say nothing of a call that panics.
- That a night comes out by following threads, and never without the sleepers, and that a hint doesn't mislead when it's read by itself.
- That a note's English says what it means, and that the filters go by those words and by the clock.
- That the keys do what they should, even when two arrive together, or Esc and two more, that a terminal's reply does nothing, and that the screen, narrow or wide, shows the game's list, marks, pencil, hint and replay, and the whole of an open note's neighbors.
- That a verdict covers a hint's words only until the next key.
- That the pencil shows, fills in and refuses just what a slow model does, which reads the notes as English.
- That from 50 by 16 up the marks or the pencil, the hint or a refusal, and the selected note are whole, that a smaller window says so, and that resizing changes nothing in the game.
- That an unsolved night's screen gives nothing away, and neither the pencil nor a third name says whether you're right. The same keys are pressed on two nights with different histories, and on two with different answers.

test/run.stet plays 123 nights of the built game from the screen alone, with a solver of its own that reads the English, and checks each note, and what the pencil showed of true entries and their third name, against the replay.

## The code

| In src/ | What it has |
|-|-|
| nursery, events, notes | The world, and what a note can say about it |
| solver, puzzle | Every morning that the notes allow, and a night that has just one |
| threads | Reasoning as a player does, for the dealer and the hints |
| dealer, wording | Making up a night, and putting it into words |
| filter, sheet, entries, pencil, hints, game | What the player can do |
| view, sheet_view, pencil_view, notebook_view, menus, style, window, main | The screen and the keys |
