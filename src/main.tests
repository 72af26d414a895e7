// These tests run the real main on a fake terminal. Time is simulated, so waiting takes no time.
import sockets { FakeSignals }
import system { FakeEnv, FakeLog, FakeStdin, FakeStdout }
import unix { FakeTerminal }
import extra/tui { Dimension, Frame, Pane }
import ./screens { down, end, escape, right, words_of }

with Env = FakeEnv.new(),
  Log = FakeLog.new(),
  Signals = FakeSignals.new(),
  Stdin = FakeStdin { input: [], stays_open: true },
  Stdout, Console = FakeStdout.new(),
  Terminal = FakeTerminal.new()

test "q quits, and the terminal is put back" {
  // If the q were lost, the program would rightly keep running.
  run_as_written()
  Stdin.after(2s, "q")
  expect main() == 0 and Terminal.mode is :normal
  expect Stdout.out.contains("Window crib")
}

test "Ctrl-C isn't a success" {
  run_as_written()
  Stdin.after(1s, "\x03")
  expect main() == 130
}

test "the terminal is put back after SIGTERM" {
  run_as_written()  // If the signal were lost, the program would rightly keep running.
  Signals.after(1s, :term)
  _ = main()
  expect Terminal.mode is :normal and Signals.exit_signal == :term
}

test "it says so if there's no terminal" {
  Terminal.attached = false
  expect main() == 1 and Log.lines.any(line => line.contains("can't use the terminal"))
}

test "the command line chooses the night" {
  run_as_written()
  Env.arguments = ["--level", "restless", "--night", "42"]
  Stdin.after(1s, "q")
  expect main() == 0 and Stdout.out.contains("restless night 42")
}

test "a night that doesn't exist is refused" {
  run_as_written()
  Env.arguments = ["--night", each("-1", "last", "99999999999999999999")]
  expect main() == 2
}

test "Esc and then q quits, even if they arrive together" {
  run_as_written()
  Stdin.after(1s, "\r")
  Stdin.after(2s, "\x1bq")
  Stdin.after(3s, "\x03")  // This ends the program if the q was lost.
  expect main() == 0
}

// Plays a night, with a second between the groups of keys, and returns the last screen.
fn screen_after(groups: [Str]) -> Frame {
  if Env.arguments.is_empty() { Env.arguments = ["--night", "1"] }
  Stdout.out = []
  for at, keys in groups { Stdin.after(1s * (at + 1), keys) }
  Stdin.after(1s * (groups.size + 1), "q")
  expect main() == 0

  leave_full_screen = "\x1b[?1049l"
  var pane = Pane.new(Dimension(Terminal.columns), Dimension(Terminal.rows), 0)
  _ = pane.push(Stdout.out.cut_bytes(leave_full_screen).0)
  pane.frame(0)
}

const some_keys: List<Text> =
  "c S x a i ? n".words().map(key => copy key) + [" ", "\t", "\r", escape, down, right, end]

// tmux and slow links pass on in one piece what was typed a key at a time.
test "two keys do the same whether they arrive together or apart" {
  run_as_written()
  (start, first, second) = (each("p", "p\r"), each(some_keys), each(some_keys))
  expect screen_after([start, first + second]).runs() == screen_after([start, first, second]).runs()
}

fn resize_after(time: Duration, columns: Int, rows: Int) {
  Terminal.after(time, columns, rows)
  Signals.after(time, :winch)
}

test "a window that's too small says so" {
  run_as_written()
  (Terminal.columns, Terminal.rows) = each((80, 11), (30, 8), (80, 15), (49, 24))
  expect words_of(screen_after([]))
    == "Please make this window at least 50 by 16, or press q to quit."
}

test "keys do nothing while the window is too small, and then the game is back as it was" {
  run_as_written()
  Env.arguments = ["--level", "restless", "--night", "1"]
  before = screen_after(["xs\r"])
  resize_after(1500ms, 80, 15)
  resize_after(5500ms, 49, 24)
  resize_after(5700ms, 80, 24)
  expect screen_after(["xs\r", "x", "i", "n", escape]).runs() == before.runs()
}
