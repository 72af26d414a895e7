# Which Baby Was That

This is a gentle deduction game for the terminal. Ada, Bo and Cleo look exactly alike, and their parents were up all night. You read the notes that the parents left, and work out which triplet is now in which crib, and who has already had the early bottle.

Every note is true, and every move and change of clothes is written down, though a parent isn't always sure who went back where. Find a name, and follow that baby by crib or by sleeper. You never need to guess.

## Your first night

Build the game, and start restless night 1 in a window of 80 by 24 or more.

    stet build
    tmp/main --level restless --night 1

Read down the notes with ↓. These four follow Ada to the door crib:

     6 11:07 pm Mom The one in blue is Ada. I'd know that hiccup anywhere.
    12  1:21 am Mom Changed the one in blue into red. Don't ask.
    22  5:10 am Dad The one in red has gone sideways in the window crib.
    23  5:33 am Dad Swapped window and door, on a hunch about drafts.

Notes 8, 11, 13, 18 and 21 follow Cleo to the middle crib in the same way, which leaves Bo by the window. The bottle goes to the one in purple at note 20, when Ada is in red and Cleo is in blue, so that's Bo too. Now choose those names under the cribs, and answer:

1. Press → and Space to choose Bo for the window crib.
2. Press Tab, → and Space to choose Cleo for the middle crib.
3. Press → and Space to choose Ada for the door crib.
4. Press Tab, → and Space to choose Bo for the bottle.
5. Press a. The game says `Good morning! That's everyone, without a hint.`

The cribs now replay the night as you move through the notes. Press n for another night, or q to quit.

With no options, `tmp/main` deals a random quiet night. A night is `quiet` (14 notes), `restless` (24) or `sleepless` (36). Nothing is saved, but the same level and number always give the same night. In a window smaller than 50 by 16, the game says so and waits until there's room.

## The keys

| Key | What it does |
|-|-|
| ↑ ↓ | Move through the notes. |
| Home, End | Go to the first or last note in the list, or of the whole night if a note is open. |
| PgUp, PgDn | Page through the list, or scroll an open note that doesn't fit. |
| Enter | Open a note, to see what came just before and after. |
| c, s, h, p | Narrow by crib, sleeper, hour or parent. Capitals go back. |
| Esc | Close a note, or show all the notes again. |
| ← →, Tab | Move along the names under the cribs. |
| Space | Choose that name, or take the choice back. |
| x | Cross that name out, or bring it back. |
| a | Answer. A wrong answer costs nothing, and doesn't say which part is wrong. |
| i | Get a hint, which lists the notes that rule out a name. |
| w | Take the pencil out, or put it away. All that you wrote is kept. |
| ?, n | Get help, or start another night. |
| q | Quit at once, and print the options that play this night again. |

### The pencil

The pencil keeps track of the middle of the night. While it's out, the cribs show what you've written for the moment just after the open or selected note, as in `Cleo in yellow` or `? in ?`. If the list is empty, they show the morning. Browsing works as usual, and Space and x do nothing.

| Key | What it does while the pencil is out |
|-|-|
| ← →, Tab | Move to another crib. |
| 1, 2, 3 | Write Ada, Bo or Cleo, in place of any other name. |
| 4 to 8 | Write red, yellow, green, blue or purple, in place of any other color. |
| The same digit | Rub that entry out, everywhere. |
| a, i | Put the pencil away, and then answer or get a hint. |
| ? | Explain the pencil. |

An entry follows its baby forward and backward through every sure move, whether or not the list shows that note. It stops where a parent isn't sure who went back in its crib. A color also stops at a change of clothes that names its crib or that color. When you write a name that leaves just one crib without one, the game fills in the third name, but it never fills in a color.

An entry is refused if it would put a name or a color in two cribs, or two colors in one. Then nothing changes, and the game says what's in the way. Any other entry is accepted in silence, even if the notes rule it out.

### On a slow link

Keys that arrive together do what they would one at a time. But Esc, `P` and a digit also begin a terminal's reply, so they wait, along with any characters typed after them, until you pause for a second or press a key such as an arrow, Tab or Enter. If `$`, `+`, `!` or `\` comes first, they're all taken for a reply and ignored.

## What's proved, and what's only tested

The proofs are about the game's state, and say nothing of a call that panics. These things are **proved**:

- Each baby is in exactly one crib at every moment.
- Your answers are judged right exactly when all four are true, and a wrong answer changes no mark. The replay stays locked until you've handed in the right ones, and then shows the true nursery just after the note that you're on.
- Each question always has a name left. Marking one leaves the others alone, and choosing a name never changes the crosses under it.
- There's a hint until your answers are right. It's about a name that you still have left, and never about a true answer.
- The list has exactly the notes that match the filter, or the hint's notes, in order. Narrowing to a crib or a sleeper never hides a note that puts a different baby in it. An open note steps through the whole night, whatever the list hides.
- If all that you've pencilled is true, so is all that the pencil shows. Whatever you write, it never shows one baby or one sleeper in two cribs at once.
- Writing adds nothing but your entry and perhaps a third name, and changes no mark or hint. The third name is filled in unless it would clash with another entry.
- An entry is refused only for such a clash, and a true name never is if the other names that you've written are true.
- After you write or rub out, any filter that lets that note through has it selected.

Two more rules are **checked on every call.** Before a night is played, the game checks that its notes are true and allow just one answer to each question. Before a hint is shown, it checks that the hint's notes rule its name out. Both checks use a solver that's proved to overlook no way that the night could have gone.

These things are **only tested**:

- Dealing a night and finding a hint finish, and pass those checks. A night can be solved by following cribs and sleepers, and a hint doesn't mislead when it's read by itself.
- A note's English says what the proofs take it to mean, and the filters go by those words.
- Your entries get written, go as far as they should, and stay until they're replaced or rubbed out. Third names go when they should. The tests compare the pencil with a slow model that reads the notes as English.
- The keys do what they should, and the screen shows the game's state, from 50 by 16 up and after any resizing. An unsolved night's screen gives nothing away.

`stet prove` checks the proofs, and `stet test --scripts` runs the tests. One of them, test/run.stet, plays 123 nights of the built game from the screen alone, with a solver of its own.

## The code

| In src/ | What it has |
|-|-|
| nursery, events, notes | The world, and what a note can say about it |
| solver, puzzle | Every morning that the notes allow, and a night that has just one |
| threads | Reasoning as a player does, for the dealer and the hints |
| dealer, wording | Making up a night, and putting it into words |
| filter, sheet, hints, game | What the player can do |
| entries, clashes, third_names, pencil | The pencil's rules |
| view, sheet_view, pencil_view, notebook_view, status, key_line, menus, style | The screen, and what its keys do |
| keyboard, window, main | The terminal |

NOTES.md has the rules that must always hold, and the finer ones that this page leaves out.
