// These tests run the real main on a fake terminal. Time is simulated, so waiting takes no time.
import sockets { FakeSignals }
import system { FakeEnv, FakeLog, FakeStdin, FakeStdout }
import unix { FakeTerminal }
import extra/tui { Dimension, Frame, Pane, Run }
import ./samples { long_hint_game }
import ./screens {
  Columns, Rows, ask_for_long_hint, click, ctrl_c, down, end, escape, follow_hints, home, keys_in,
  left, page_down, page_up, pencilled_on, right, selection_on, status_on, up, wheel_down, words_of,
}

with Env = FakeEnv.new(),
  Log = FakeLog.new(),
  Signals = FakeSignals.new(),
  Stdin = FakeStdin { input: [], stays_open: true },
  Stdout, Console = FakeStdout.new(),
  Terminal = FakeTerminal.new()

test "q quits, and the terminal is put back" {
  // If the q were lost, the program would rightly keep running.
  run_as_written()
  Stdin.after(2s, "q")
  expect main() == 0 and Terminal.mode is :normal
  expect Stdout.out.contains("Window crib")
}

test "Ctrl-C isn't a success" {
  run_as_written()
  (Terminal.columns, Terminal.rows) = each((80, 24), (30, 8))
  Stdin.after(1s, ctrl_c)
  expect main() == 130
}

test "the terminal is put back after SIGTERM" {
  run_as_written()  // If the signal were lost, the program would rightly keep running.
  Signals.after(1s, :term)
  _ = main()
  expect Terminal.mode is :normal and Signals.exit_signal == :term
}

test "it says so if there's no terminal" {
  Terminal.attached = false
  expect main() == 1 and Log.lines.any(line => line.contains("can't use the terminal"))
}

test "the command line chooses the night" {
  run_as_written()
  Env.arguments = ["--level", "restless", "--night", "42"]
  Stdin.after(1s, "q")
  expect main() == 0 and Stdout.out.contains("restless night 42")
}

test "a night that doesn't exist is refused" {
  run_as_written()
  Env.arguments = ["--night", each("-1", "last", "99999999999999999999")]
  expect main() == 2
}

test "Esc and then q quits, even if they arrive together" {
  run_as_written()
  Stdin.after(1s, "\r")
  Stdin.after(2s, "\x1bq")
  Stdin.after(3s, ctrl_c)  // This ends the program if the q was lost.
  expect main() == 0
}

const leave_full_screen = "\x1b[?1049l"

// Runs main with these options, types the groups of keys a second apart, and quits. Returns the
// last screen.
fn run_program(options: Str, groups: [Str]) -> Frame {
  Env.arguments = options.words().map(word => copy word)
  Stdout.out = []
  for at, keys in groups { Stdin.after(1s * (at + 1), keys) }
  Stdin.after(1s * (groups.size + 1), "q")
  expect main() == 0

  var pane = Pane.new(Dimension(Terminal.columns), Dimension(Terminal.rows), 0)
  _ = pane.push(Stdout.out.cut_bytes(leave_full_screen).0)
  pane.frame(0)
}

test "the README's steps take restless night 1 to the morning" {
  run_as_written()
  steps = ["{right} ", "\t{right} ", "{right} ", "\t{right} ", "a"]
  frame = run_program("--level restless --night 1", steps)
  expect status_on(frame.text()).starts_with("Good morning! That's everyone, without a hint.")
}

// One key of each kind, so that a test can try every pair. Each plays the same at any size, and
// none can follow n to deal a random night.
const sample_keys: List<Text> =
  keys_in("c S x a i ? n w 4") + [" ", "\t", "\r", escape, down, right, end]

// tmux and slow links pass on in one piece what was typed a key at a time.
test "two keys do the same whether they arrive together or apart" {
  run_as_written()
  (start, first, second) = (each("p", "p\r"), each(sample_keys), each(sample_keys))
  expect run_program("--night 1", [start, first + second]).runs()
    == run_program("--night 1", [start, first, second]).runs()
}

test "Esc, P and a digit all count, even if they arrive together" {
  run_as_written()

  // The last group is only a pause.
  frame = run_program("--level restless --night 1", ["w", "s", "\x1bP1", ""])
  expect words_of(frame).contains("[s]leeper: any [h]our: any [p]arent: Dad")
  expect selection_on(frame).starts_with("1 ")
  expect pencilled_on(frame) == ["Ada in ?", "? in ?", "? in ?"]
}

const digits: List<Text> = List.filled_by(10, digit => "{digit}")

// All the keys that the helps name, and the other digits, but not q, which would end the run.
const every_key_but_q: List<Text> = keys_in("c s h p C S H P x a i w n ?")
  + digits
  + [" ", "\t", "\r", escape, up, down, left, right, home, end, page_up, page_down]

fn expect_same_together(keys: [Str]) {
  night = "--level restless --night 1"
  expect run_program(night, ["ws", keys.join(""), ""]).runs()
    == run_program(night, ["ws"] + keys + [""]).runs()
}

test "Esc and any two keys do the same whether they arrive together or apart" {
  set_time_limit(120s)
  run_as_written()

  // n and a digit would deal a random night.
  expect_same_together([
    escape,
    each(every_key_but_q.filter(key => key != "n")),
    each(every_key_but_q),
  ])
}

test "so do Esc, P, a digit and whatever comes next" {
  set_time_limit(120s)
  run_as_written()
  expect_same_together([
    escape,
    "P",
    each("1", "5", "0"),
    each(every_key_but_q + ["z", ".", "é"]),
    "7",
  ])
}

test "Esc, P, a digit and q quit, even in a window that's too small" {
  run_as_written()
  (Terminal.columns, Terminal.rows) = each((80, 24), (30, 8))
  Stdin.after(1s, "\x1bP{each(digits)}qn3")  // After q, it's too late for another night.
  Stdin.after(3s, ctrl_c)                    // This ends the program if the q was lost.
  expect main() == 0 and left_on_terminal().contains("--level quiet")
}

// The game asks for none of these, but an earlier program may have.
test "a terminal's reply is no key, even if it comes in two parts or loses its end" {
  run_as_written()
  reply = each(
    each("1$r1 q", "0$r", "1+r544e=787465726d", "1!~3A5C", ">|xterm(390)") + each("\x1b\\", ""),
    "1;2|4142\x1b\\",
  )
  refused = "w3\t3"
  before = run_program("--night 1", [refused])
  split = each(1..=reply.size)
  Stdin.after(1500ms, "\x1bP{reply[..split]}")
  Stdin.after(2300ms, reply[split..])
  expect run_program("--night 1", [refused, "", ""]).runs() == before.runs()
}

fn resize_after(time: Duration, columns: Int, rows: Int) {
  Terminal.after(time, columns, rows)
  Signals.after(time, :winch)
}

test "a window that's too small says so" {
  run_as_written()
  (Terminal.columns, Terminal.rows) = each((80, 11), (30, 8), (80, 15), (49, 24))
  expect words_of(run_program("--night 1", []))
    == "Please make this window at least 50 by 16, or press q to quit."
}

test "keys do nothing while the window is too small, and then the game is back as it was" {
  run_as_written()
  night = "--level restless --night 1"
  before = run_program(night, ["xs\r"])
  resize_after(1500ms, 80, 15)
  resize_after(5500ms, 49, 24)
  resize_after(5700ms, 80, 24)
  expect run_program(night, ["xs\r", "x", "i", "n", escape]).runs() == before.runs()
}

test "a key in a window that's too small doesn't put away a verdict over a hint" {
  run_as_written()
  (next_key, selected, status) = each(
    ("", "*6 ", "Choose one name for each crib"),
    (down, "*12 ", "Notes 6, 12, 17, 20, 21, 22 and 23 rule out Ada for the early bottle."),
  )
  resize_after(1500ms, 49, 24)
  resize_after(2500ms, 80, 24)
  frame = run_program("--level restless --night 1", ["ia", down, next_key])
  expect selection_on(frame).starts_with(selected) and status_on(frame.text()).starts_with(status)
}

test "the least screen has the pencil beside a hint of 22 notes, and a smaller one can't write" {
  run_as_written()
  night = "--level {long_hint_game.level.name} --night {long_hint_game.number}"
  (Terminal.columns, Terminal.rows) = (50, 16)
  opening = ask_for_long_hint + "w"
  frame = run_program(night, [opening])
  expect pencilled_on(frame) == ["? in ?", "? in ?", "? in ?"]
  for part in [
    "Notes 1, 5, 7, 8, 10, 11, 12, 14, 15, 16, 17, 18, 22, 25, 26, 27, 28, 29, 30, 33, 34 and 35 rule out Cleo for the early bottle. When you see why, cross Cleo out.",
    "1 Ada 5 yellow",
    "2 Bo 6 green",
    "3 Cleo 7 blue",
    "4 red 8 purple",
    "Spit-up. Changed the door-crib┃│ │ baby into red.",
  ] {
    expect words_of(frame).contains(part)
  }

  resize_after(2500ms, 49, 16)
  resize_after(3500ms, 50, 16)
  expect pencilled_on(run_program(night, [opening, "1", "2"])) == ["Ada in ?", "? in ?", "? in ?"]
}

type FewColumns = Int where 1 <= it < 50
type FewRows = Int where 1 <= it < 16
type TooSmall = narrow(FewColumns, Rows) | short(Columns, FewRows) | tiny(FewColumns, FewRows)

fn TooSmall.size(self) -> (Int, Int) {
  match self {
    :narrow(columns, rows) => (columns, rows)
    :short(columns, rows) => (columns, rows)
    :tiny(columns, rows) => (columns, rows)
  }
}

fn keys_from(keys: [Text], choices: [u8]) -> Text {
  choices.first_items(12).map(choice => keys[choice % keys.size]).join("")
}

// What these do depends on the size, so they can't be among the sample keys.
const sized_keys: List<Text> = [page_down, wheel_down(row: 12), click(row: 12)]

test "a window that's too small has just the message, as far as it fits" (small: TooSmall) {
  run_as_written()
  (Terminal.columns, Terminal.rows) = small.size()
  message = "Please make this window at least 50 by 16, or press q to quit."
  shown = words_of(run_program("--night 1", ["?"]))
  if tui.wrap([Run { text: message }], Size(Terminal.columns)).size <= Terminal.rows {
    expect shown.replace(" ", "") == message.replace(" ", "")
  } else {
    expect message.replace(" ", "").starts_with(shown.replace(" ", "").trim_suffix("…"))
  }
}

test "after any spell in a window that's too small, the screen is exactly as it was" (
  columns: Columns,
  rows: Rows,
  small: TooSmall,
  earlier: List<u8>,
  meanwhile: List<u8>,
) {
  set_time_limit(120s)
  run_as_written()
  night = "--level sleepless --night 1"
  (Terminal.columns, Terminal.rows) = (columns, rows)

  // The list, the help or an open note has been scrolled to begin with, or the pencil has refused.
  scrolled = each(down.repeat(25) + up, "?{page_down}", "{down}\r{page_down}", "w{end}4\t4")
  keys = scrolled + keys_from(sample_keys + sized_keys, earlier)
  before = run_program(night, [keys])

  resize_after(1500ms, small.size().0, small.size().1)
  resize_after(2500ms, columns, rows)
  expect run_program(night, [keys, keys_from(sample_keys + sized_keys + ["1"], meanwhile)]).runs()
    == before.runs()
}

test "the same keys play the same game, however the window is resized between them" (
  turns: List<(List<u8>, Columns, Rows, TooSmall)>,
) {
  set_time_limit(120s)
  run_as_written()

  // This has room for all the notes, so it doesn't matter where the list was scrolled to.
  (Terminal.columns, Terminal.rows) = (80, 40)
  groups = turns.first_items(4).map(turn => keys_from(sample_keys, turn.0))
  unresized = run_program("--night 1", groups)

  for at, (_, columns, rows, small) in turns.first_items(4) {
    resize_after(1s * at + 300ms, small.size().0, small.size().1)
    resize_after(1s * at + 600ms, columns, rows)
  }

  resize_after(1s * groups.size + 500ms, 80, 40)
  expect run_program("--night 1", groups).runs() == unresized.runs()
}

// Returns what's printed once the game's screen has been left, as a terminal would show it.
fn left_on_terminal() -> Text {
  (_, some(rest)) = Stdout.out.cut_bytes(leave_full_screen) else panic("the screen wasn't left")
  var pane = Pane.new(80, 24, 0)
  _ = pane.push(rest)
  pane.frame(0).text().trim()
}

test "q says how to play the night again" {
  run_as_written()
  (Terminal.columns, Terminal.rows) = each((80, 24), (30, 8))
  _ = run_program("--level restless --night 1", [])
  expect left_on_terminal() == "To play this night again: --level restless --night 1"
  expect Stdout.out.ends_with("--night 1\n") and Terminal.mode is :normal
}

test "wherever q is pressed, its line has the options that deal the night in the title" {
  run_as_written()
  first_level = each(Level.all)
  new_night = each("", "n1", "n3", "n2n3")
  keys = [new_night, each("", "x?", "n", "\r", follow_hints(8) + "a")]
  title = run_program("--level {first_level.name}", keys).text().lines()[0]
  (_, some(options)) =
    left_on_terminal().cut_text("To play this night again: ") else panic("there's no such line")
  ["--level", level, "--night", number] = options.words().list() else panic("it says {options}")
  expect title.ends_with(" {level} night {number}")
  if new_night.ends_with("3") { expect level == "sleepless" }

  expect run_program(options, []).text().lines()[0] == title
}

test "Ctrl-C and signals print nothing" {
  run_as_written()
  (Terminal.columns, Terminal.rows) = each((80, 24), (30, 8))
  match each<unix.SignalKind?>(none, :term, :int, :hup) {
    none => Stdin.after(1s, ctrl_c)
    some(signal) => Signals.after(1s, signal)
  }

  _ = main()
  expect not Stdout.out.contains("To play")
}
