// The words under the notes, which tell the player how things stand. They're the game's passing
// message until the next key, and otherwise the lasting words.
import extra/term_ui as ui
import extra/tui { Run }
import ./clashes { Clash }
import ./game { Game, PassingMessage }
import ./hints { Hint }
import ./nursery { Baby }
import ./sheet { Verdict }

const greeting = "It's morning, and all three are fast asleep. Who ended up in which crib, and who has already had the early bottle? Press ? for how to play."

// The status keeps this many rows for shorter words, so that the notes seldom move.
const least_rows = 2

pub type Status { words: Text, pub readonly rows: Size }

// The height goes by the lasting words alone, so that a passing message never moves the notes.
pub fn Status.new(game: Game, columns: Size) -> Status {
  lasting = lasting_words(game)
  rows = max(tui.wrap([Run { text: lasting }], columns).size, least_rows)
  message = game.passing_message else return Status { words: lasting, rows }
  Status { words: passing_words(message, game), rows }
}

pub fn Status.show(self) { ui.column(height: :fixed(@rows), () => ui.text(@words)) }

// Any key puts a passing message away, and then still does its own job. Intercepting slows every
// key, so it's only done while there's such a message.
pub fn clear_at_next_key(edit game: Game) {
  if game.passing_message is none { return }
  ui.intercept_keys(event => {
    if event is :key(_, _) { game.clear_passing_message() }
    false
  })
}

fn lasting_words(game: Game) -> Text {
  if game.hint is some(hint) { return explain(hint) }
  if game.verdict is some(verdict) { return judgment(verdict, game) }
  greeting
}

fn passing_words(message: PassingMessage, game: Game) -> Text {
  match message {
    :refusal(clash) => in_the_way(clash)
    :verdict(verdict) => judgment(verdict, game)
  }
}

fn judgment(verdict: Verdict, game: Game) -> Text {
  match verdict {
    :unfinished => "Choose one name for each crib, and one for the bottle, before you answer."
    :wrong =>
      "Not quite: something there doesn't fit the notes. Nobody's awake yet, so take your time."
    :right => congratulations(game)
  }
}

fn congratulations(game: Game) -> Text {
  help = if game.hints_taken == 0 {
    "without a hint"
  } else {
    "with {game.hints_taken.with_noun("hint", "hints")}"
  }

  truth = game.replay() else panic("a solved night has a replay")
  hungry = Baby.all.filter(baby => baby != truth.bottle).map(baby => baby.title)
  "Good morning! That's everyone, {help}. Now {hungry.join(" and ")} would like breakfast. Go back through the notes to watch who was really where."
}

fn explain(hint: Hint) -> Text {
  name = hint.rules_out.baby.title
  numbers = hint.note_positions.map(at => "{at + 1}")
  last = numbers.size - 1
  subject = if last == 0 {
    "Note {numbers[0]} rules"
  } else {
    "Notes {numbers[..last].join(", ")} and {numbers[last]} rule"
  }

  "{subject} out {name} for the {hint.rules_out.question.title.lower_ascii()}. When you see why, cross {name} out."
}

fn in_the_way(clash: Clash) -> Text {
  word = match clash.word {
    :name(baby) => baby.title
    :color(sleeper) => sleeper.name
  }

  "You have {word} in the {clash.crib.name} crib at note {clash.at + 1}."
}
