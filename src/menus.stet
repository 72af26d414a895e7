// The pages that cover the game: how to play, and the choice of another night.
import extra/term_ui as ui
import ./dealer { Level }
import ./style { faint, key_style }

const rules = """
  Ada, Bo and Cleo look exactly alike, and Mom and Dad were up all night. From their notes, work out who is in each crib now, and who has had the early bottle.
  Every note is true, and every move and change of clothes is written down. There's one sleeper of each color, and just one baby had the bottle. Find a name, and follow that baby by crib or by sleeper. When a parent isn't sure who went back where, the sleepers still know. You never need to guess.
  """

const help_rows: List<(Text, Text)> = [
  ("↑ ↓", "Move through the notes. So do Home and End. PgUp and PgDn scroll."),
  ("Enter", "Open a note, to see what came just before and after."),
  ("c s h p", "Narrow by crib, sleeper, hour or parent. Capitals go back."),
  ("Esc", "Close a note, or show all the notes again."),
  ("← → Tab", "Move along the names under the cribs."),
  (
    "Space",
    "Choose that name. On the chosen name, it takes the choice back, and your crosses are as they were.",
  ),
  (
    "x",
    "Cross it out, or bring it back. That ends any choice. If no name would be left, the other two come back.",
  ),
  ("a", "Answer. A wrong answer costs nothing."),
  ("i", "Get a hint: the notes that rule out a name."),
  ("w", "Take out the pencil, to write who is where at any note."),
  ("n q", "Start another night, or quit."),
]

const pencil_rules = """
  The cribs show what you've pencilled in for the moment just after the open or selected note, or the morning if the list is empty.

  A name or a color follows its baby through every sure move, both ways. It stops where a parent isn't sure who went back in its crib. A color also stops at a change of clothes that names its crib or that color.

  An entry is refused if it would put a name or a color in two cribs, or two colors in one. The pencil never says whether you're right.
  """

const pencil_help_rows: List<(Text, Text)> = [
  ("← → Tab", "Move to another crib."),
  ("1 2 3", "Pencil in Ada, Bo or Cleo, in place of any other name."),
  (
    "",
    "Write a second name, and the third is filled in, unless it would be refused. It goes if you rub out a name that it needs.",
  ),
  ("4 to 8", "Pencil in red, yellow, green, blue or purple, in place of any other color."),
  ("", "Where an entry shows, its own digit rubs it out, everywhere."),
  ("w", "Put the pencil away. All that you wrote is kept."),
  ("a i", "Put it away, and then answer or get a hint."),
  ("↑ ↓", "Browse as usual, and with Enter, Esc, c, s, h and p too."),
  ("n q", "Start another night, or quit."),
]

// Each of these returns true when the player closes it.
pub fn help() -> Bool { help_page("How to play", rules, help_rows) }
pub fn pencil_help() -> Bool { help_page("The pencil", pencil_rules, pencil_help_rows) }

fn help_page(title: Str, introduction: Str, actions: [(Text, Text)]) -> Bool {
  ui.panel("{title} · Esc goes back", height: :fill, padding: (1, 0), () => {
    ui.scroll("help", () => {
      ui.text(introduction)
      ui.label("")
      for (key, action) in actions {
        ui.row(() => {
          ui.label(key, style: key_style, width: :fixed(9))
          ui.text(action, width: :fill)
        })
      }
    })
  })

  ui.is_pressed(:escape) or ui.is_pressed(:enter) or ui.is_pressed(:char('?'))
}

table summary(level: Level) -> Str {
  :quiet     => "a few swaps and changes"
  :restless  => "more, and a muddle or two"
  :sleepless => "all that, and hardly a name"
}

pub type Choice = start(Level) | stay

// Returns none until the player has chosen.
pub fn another_night() -> Choice? {
  var choice: Choice? = none
  ui.dialog("night", "Another night?", () => {
    for at, level in Level.all {
      option("{at + 1}", level.name, summary(level))
      if ui.is_pressed(:char(Char('1' + u8(at)))) { choice = :start(level) }
    }

    option("Esc", "stay", "keep this night")
    if ui.is_pressed(:escape) { choice = :stay }
    if ui.is_pressed(:char('q')) { ui.quit() }
  })

  choice
}

fn option(key: Str, title: Str, detail: Str) {
  ui.row(gap: 2, () => {
    ui.label(key, style: key_style, align: :right, width: :fixed(4))
    ui.label(title, width: :fixed(9))
    ui.label(detail, style: faint)
  })
}
