// Draws the parents' notes.
import extra/term_ui as ui
import extra/tui { Run, Style }
import ./filter { Facet, Filter }
import ./game { Game }
import ./notes { Note }
import ./nursery { Baby, Color, Crib }
import ./wording

pub const faint = Style { dim: true }
pub const strong = Style { bold: true }
pub const key_style = Style { color: :cyan, bold: true }

// These shades can be read on both a dark and a light background.
table shade(sleeper: Color) -> u8 {
  :red    => 203
  :yellow => 178
  :green  => 71
  :blue   => 33
  :purple => 135
}

pub fn sleeper_style(sleeper: Color) -> Style {
  Style { color: :numbered(shade(sleeper)), bold: true }
}

// A facet's key is its first letter, and the capital turns it back.
pub fn filter_bar(edit game: Game) {
  ui.row(gap: 2, padding: (1, 0), () => {
    for facet in Facet.all {
      initial = facet.name[0]
      ui.styled_text(
        runs: [
          Run { text: facet.name[..1], style: key_style },
          Run { text: "{facet.name[1..]}: " },
          choice(game.filter, facet) else Run { text: "any", style: faint },
        ],
        wraps: false,
        width: :fill,
      )
      if ui.is_pressed(:char(Char(initial))) { game.narrow(facet, is_forward: true) }
      if ui.is_pressed(:char(Char(initial.upper_ascii()))) { game.narrow(facet, is_forward: false) }
    }
  })

  if ui.is_pressed(:escape) { game.show_all() }
}

fn choice(filter: Filter, facet: Facet) -> Run? {
  match facet {
    :crib => marked((try filter.crib).name)
    :sleeper => marked((try filter.sleeper).name)
    :hour => {
      (hour, half) = wording.hour_of((try filter.hour) * 60)
      Run { text: "{hour} {half}", style: strong }
    }
    :parent => Run { text: (try filter.parent).title, style: strong }
  }
}

pub fn note_list(edit game: Game) {
  shown = game.shown()
  total = game.puzzle.notes.size
  title = if game.filter == Filter {} {
    "Last night's {total} notes"
  } else {
    "{shown.size} of {total} notes · Esc shows them all"
  }

  ui.panel(title, height: :fill, padding: (1, 0), () => {
    selected = game.selected_row() else return ui.text("Nobody wrote about that.", style: faint)
    row = ui.list(
      "notes",
      shown.size,
      selected,
      each => note_row(shown[each], game.puzzle.notes[shown[each]]),
    )
    if row != selected { game.select_row(row) }
  })
}

fn note_row(at: Size, note: Note) {
  ui.row(gap: 1, () => {
    ui.label("{at + 1}", style: faint, align: :right, width: :fixed(2))
    ui.label(wording.clock(note.time), align: :right, width: :fixed(8))
    ui.label(note.parent.title, style: faint, width: :fixed(3))
    ui.styled_text(with_clues_marked(wording.words(note)), width: :fill)
  })
}

// Names, cribs and colors stand out, so that the eye can follow one down the page.
fn with_clues_marked(sentence: Str) -> List<Run> {
  var runs = List<Run>(), word = ""
  for char in sentence.chars {
    if char is 'a'..='z' | 'A'..='Z' {
      word.push_char(char)
    } else {
      runs.push(marked(replace(edit word, "")))
      runs.push(Run { text: "{char}" })
    }
  }

  runs + [marked(word)]
}

fn marked(take word: Text) -> Run {
  name = word.lower_ascii()
  style = if Color.from_name(name) is some(sleeper) {
    sleeper_style(sleeper)
  } else if Baby.from_name(name) is not none {
    Style { bold: true, underline: true }
  } else if Crib.from_name(name) is not none {
    strong
  } else {
    Style {}
  }

  Run { text: word, style }
}
