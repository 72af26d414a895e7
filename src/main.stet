// which_baby
//
// Runs the game on the terminal until the player quits.
import cli
import io
import screen_io { ScreenIo }
import terminal
import extra/term_ui as ui
import ./dealer { Level }
import ./game { Game, random_nights }
import ./keyboard
import ./window { Window }

// Read two sleepy parents' notes, and work out which triplet is in which crib.
data Options {
  level: Level = :quiet,  // how eventful the night was
  night: Size?,           // play night number N, and not a random one
}

Options is cli.Cli { level as "-l --level", night as "-n --night N" }

// How long the program has to finish after a signal such as SIGTERM.
const time_to_stop = 5s

// Takes over the terminal, runs the view until it ends, and then puts the terminal back.
fn run_on_screen(edit window: Window) -> ui.Ending {
  (ending, received) = terminal.full_screen(time_to_stop, screen => with ScreenIo = screen.io() {
    ui.run(
      edit window,
      keyboard.options,
      (edit draft, edit provider) => with ui.View = edit provider { draft.show() },
    )
  })

  // If a signal stopped the program, it exits by that signal once main has returned.
  Signals.exit_with_signal(received else return ending)
  :interrupted
}

fn main() -> u8 {
  options = cli.read<Options>("which_baby") catch e { return cli.report(e) }
  var window = Window(Game.deal(options.level, options.night else Random.below(random_nights)))
  ending = run_on_screen(edit window) catch e {
    return io.report(1, "which_baby: can't use the terminal: {e}")
  }

  match ending {
    :quit => {
      game = window.game
      Console.print("To play this night again: --level {game.level.name} --night {game.number}")
      0
    }
    :interrupted => 130  // as a shell reports Ctrl-C
  }
}
