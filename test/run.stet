// Plays the built program, PROGRAM, on a terminal of its own, as someone who only sees the screen.
// It reads the notes as English and works the night out by brute force. It shares no code with the
// game, so it also catches a note whose words don't say what the game meant.
import exec
import net
import tasks
import extra/tui

const cribs: List<Text> = ["window", "middle", "door"]
const colors: List<Text> = ["red", "yellow", "green", "blue", "purple"]
const babies: List<Text> = ["ada", "bo", "cleo"]

// `answers` has who is in each crib, and then who had the bottle.
data World { answers: List<Text>, sleepers: List<Text> }

fn orders_of(items: [Text]) -> List<List<Text>> {
  var orders = List<List<Text>>()
  for a in items {
    for b in items {
      for c in items {
        if a != b and b != c and c != a { orders.push([a, b, c]) }
      }
    }
  }

  orders
}

fn every_world() -> List<World> {
  orders_of(babies)
    .flat_map(order => orders_of(colors)
      .flat_map(sleepers => babies.map(fed => World { answers: order + [fed], sleepers })))
}

fn words_of(line: Str) -> List<Text> {
  lower = line.lower_ascii().replace("'s", "")
  lower.split_in(ascii_set(" \n.,:-!?*")).filter(word => not word.is_empty()).map(word => copy word)
}

// Takes pairs of positions, each from one crib to another.
fn moved(world: World, route: [Int]) -> World {
  var next = copy world
  for step in route.chunks(2) {
    next.answers[step[1]] = world.answers[step[0]]
    next.sleepers[step[1]] = world.sleepers[step[0]]
  }

  next
}

fn after_reading(words: [Text], world: World) -> List<World> {
  places = words.filter_map(word => cribs.find(word)).map(at => Int(at))
  worn = words.filter(word => colors.has(word))
  if places.size == 6 { return [moved(world, places)] }
  if places is [one, other] {
    swapped = moved(world, [one, other, other, one])
    is_unsure = words.any(word => word is "may" | "maybe" | "might" | "idea")
    return if is_unsure { [world, swapped] } else { [swapped] }
  }

  if places.is_empty() and worn.is_empty() { return [world] }
  at = places.first() else world.sleepers.find(worn[0]) else return []
  if words.has("into") or words.has("now") {
    var changed = copy world
    changed.sleepers[at] = worn[worn.size - 1]
    return if world.sleepers.has(changed.sleepers[at]) { [] } else { [changed] }
  }

  is_true = if words.first_where(word => babies.has(word)) is some(name) {
    (world.answers[at] == name) != words.any(word => word is "not" | "isn't" | "can't")
  } else if words.has("bottle") {
    world.answers[at] == world.answers[3]
  } else {
    world.sleepers[at] == worn[0]
  }

  if is_true { [world] } else { [] }
}

fn notes_on(screen: Str) -> List<List<Text>> {
  screen.lines().filter(line => line.contains("m Mom ") or line.contains("m Dad ")).map(words_of)
}

// Returns each set of answers that the notes on the screen allow.
fn possible_answers(screen: Str) -> List<List<Text>> {
  var worlds = every_world()
  for words in notes_on(screen) {
    worlds = Set.of(worlds.flat_map(world => after_reading(words, world))).keys()
  }

  Set.of(worlds.map(world => world.answers)).keys()
}

// Plays the program's output on `screen`, which is a terminal emulator, until that shows `text`.
fn wait_for(terminal: net.Conn, edit screen: tui.Pane, text: Str) -> Text {
  while screen.is_updating() or not screen.frame(0).text().contains(text) {
    output = tasks.limit_waits(20s, () => terminal.next()) catch _ { none }
    _ = screen.push(output else panic("it didn't show {text}, but {screen.frame(0).text()}"))
  }

  screen.frame(0).text()
}

// Takes a hint, checks it against its own notes, and crosses out what it says to.
fn follow_hint(terminal: net.Conn, edit screen: tui.Pane, truth: [Text]) {
  terminal.add("i".bytes)
  shown = wait_for(terminal, edit screen, "When")
  (_, some(advice)) = shown.cut_text(" rule") else panic("there's no hint in {shown}")
  words = words_of(advice)
  name = words.first_where(word => babies.has(word)) else panic("no name in {advice}")
  question = words.filter_map(word => cribs.find(word)).first() else 3
  allowed = possible_answers(shown)
  if not allowed.has(truth) or allowed.any(answers => answers[question] == name) {
    panic("this hint is wrong: {shown}")
  }

  terminal.add("x".bytes)
  _ = wait_for(terminal, edit screen, "how to play")
}

// Reads the row under the cribs of a solved night.
fn replayed(screen: Str) -> World {
  words = words_of(screen.lines()[4].replace("│", " "))
  World {
    answers: words.filter(word => babies.has(word)),
    sleepers: words.filter(word => colors.has(word)),
  }
}

// Starts from the window crib, and comes back around to it.
fn keys_to_pencil(crib: Size, word: Str) -> Text {
  digit = (babies + colors).find_where(each => each == word) else panic("{word} has no digit")
  "\t".repeat(crib) + "{digit + 1}" + "\t".repeat(3 - crib)
}

// Pencils in two of the morning's names, which brings the third. Then steps back through the night,
// adding each sleeper that a note puts in a crib. Returns what the pencil showed at each note, with
// "?" for what it didn't know.
fn use_pencil(
  terminal: net.Conn,
  edit screen: tui.Pane,
  notes: [List<Text>],
  truth: [Text],
) -> List<World> {
  var pages = List<World>(), keys = "w\x1b[F"
  for crib in 0..2 { keys += keys_to_pencil(crib, truth[crib]) }
  for at, words in reverse notes {
    terminal.add((keys + if pages.is_empty() { "\r" } else { "\x1b[A" }).bytes)
    row = wait_for(terminal, edit screen, "Note {at + 1} of").lines()[4].replace("│", " ")
    cells = row.lower_ascii().words().map(word => copy word)
    page = World { answers: [0, 3, 6].map(i => cells[i]), sleepers: [2, 5, 8].map(i => cells[i]) }

    keys = ""
    if words.filter_map(word => cribs.find(word)) is [crib]
        and words.filter(word => colors.has(word)) is [color]
        and page.sleepers[crib] == "?" {
      keys = keys_to_pencil(crib, color)
    }

    pages.insert(0, page)
  }

  terminal.add("\rw".bytes)
  pages
}

// All that was pencilled was true, so all that the pencil showed has to be.
fn check_pencil(pages: [World], moments: [World]) {
  if pages[pages.size - 1].answers.has("?") or pages.all(page => page.sleepers == ["?", "?", "?"]) {
    panic("the pencil didn't write")
  }

  for at, page in pages {
    for crib in 0..3 {
      if not ["?", moments[at].answers[crib]].has(page.answers[crib])
          or not ["?", moments[at].sleepers[crib]].has(page.sleepers[crib]) {
        panic("at note {at + 1} the pencil showed {page}, but it was {moments[at]}")
      }
    }
  }
}

// Steps back through the replay, checks that each note's words are true of it, and returns it.
fn check_replay(
  terminal: net.Conn,
  edit screen: tui.Pane,
  notes: [List<Text>],
  truth: [Text],
) -> List<World> {
  var moments = List<World>()
  for at in reverse 0..notes.size {
    terminal.add(if moments.is_empty() { "\r".bytes } else { "\x1b[A".bytes })
    moments.insert(0, replayed(wait_for(terminal, edit screen, "Note {at + 1} of")))
  }

  if moments[notes.size - 1].answers != truth { panic("the replay doesn't end with {truth}") }
  for at, words in notes {
    before = if at == 0 { every_world() } else { [moments[at - 1]] }
    if not before.any(world => after_reading(words, world).has(moments[at])) {
      panic("note {at + 1} isn't true of the replay: {words.join(" ")}")
    }
  }

  moments
}

// Starts from the first name, which is where the cursor is on a new night.
fn keys_to_choose(answers: [Text]) -> Text {
  right = "\x1b[C"
  answers
    .map(name => {
      at = babies.find(name) else panic("{name} isn't a baby")
      right.repeat(at) + " " + right.repeat(3 - at)
    })
    .join("")
}

// On this screen, a whole night fits without scrolling.
fn play(level: Str, night: Size, uses_hints: Bool) {
  program = Env.get("PROGRAM") else panic("PROGRAM isn't set")
  options = exec.Start {
    input: :terminal,
    output: :terminal,
    rows: 60,
    columns: 96,
    input_permit: exec.any_input(),
  }

  :started(child) = exec.start(
    "{program} --level {exec.any_argument(level)} --night {night}",
    options,
  ) else panic("it didn't start")
  terminal = Exec.stream(child, :input) else panic("it has no terminal")
  var screen = tui.Pane.new(96, 60, 0)
  shown = wait_for(terminal, edit screen, "q quit")
  [truth] = possible_answers(shown) else panic("this doesn't have exactly one answer: {shown}")
  pencilled = use_pencil(terminal, edit screen, notes_on(shown), truth)
  if uses_hints {
    for _ in 0..8 { follow_hint(terminal, edit screen, truth) }
  } else {
    terminal.add(keys_to_choose(truth).bytes)
  }

  terminal.add("a".bytes)
  _ = wait_for(terminal, edit screen, "Good morning!")
  moments = check_replay(terminal, edit screen, notes_on(shown), truth)
  check_pencil(pencilled, moments)
  terminal.add("q".bytes)
  _ = wait_for(terminal, edit screen, "To play this night again: --level {level} --night {night}")

  // Read to the end, since it can't end while the terminal's buffer is full.
  while tasks.limit_waits(20s, () => terminal.next()) is not none {}
  if not exec.wait_for_end(child) is :exited(0) { panic("it didn't end cleanly") }
}

fn main() {
  for level in ["quiet", "restless", "sleepless"] {
    for night in 0..40 { play(level, night, uses_hints: night % 4 == 0) }
    play(level, Size.largest(), uses_hints: false)
  }
}
