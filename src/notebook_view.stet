// Draws the parents' notes.
import extra/term_ui as ui
import extra/tui { Run, Style }
import ./game { Game }
import ./notes { Note }
import ./nursery { Baby, Color, Crib }
import ./wording

pub const faint = Style { dim: true }
pub const strong = Style { bold: true }

// These shades can be read on both a dark and a light background.
table shade(sleeper: Color) -> u8 {
  :red    => 203
  :yellow => 178
  :green  => 71
  :blue   => 33
  :purple => 135
}

pub fn sleeper_style(sleeper: Color) -> Style {
  Style { color: :numbered(shade(sleeper)), bold: true }
}

pub fn note_list(edit game: Game) {
  notes = game.puzzle.notes
  game.selected = ui.list("notes", notes.size, game.selected, at => note_row(at, notes[at]))
}

fn note_row(at: Size, note: Note) {
  ui.row(gap: 1, () => {
    ui.label("{at + 1}", style: faint, align: :right, width: :fixed(2))
    ui.label(wording.clock(note.time), align: :right, width: :fixed(8))
    ui.label(note.parent.title, style: faint, width: :fixed(3))
    ui.styled_text(with_clues_marked(wording.words(note)), width: :fill)
  })
}

// Names, cribs and colors stand out, so that the eye can follow one down the page.
fn with_clues_marked(sentence: Str) -> List<Run> {
  var runs = List<Run>(), word = ""
  for char in sentence.chars {
    if char is 'a'..='z' | 'A'..='Z' {
      word.push_char(char)
    } else {
      runs.push(marked(replace(edit word, "")))
      runs.push(Run { text: "{char}" })
    }
  }

  runs + [marked(word)]
}

fn marked(take word: Text) -> Run {
  name = word.lower_ascii()
  style = if Color.from_name(name) is some(sleeper) {
    sleeper_style(sleeper)
  } else if Baby.from_name(name) is not none {
    Style { bold: true, underline: true }
  } else if Crib.from_name(name) is not none {
    strong
  } else {
    Style {}
  }

  Run { text: word, style }
}
