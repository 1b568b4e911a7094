// basilisk
//
// The Considerate Basilisk: a game of running errands without meeting anyone's eye.
import cli
import io
import random
import screen_io { ScreenIo }
import terminal
import extra/term_ui as ui
import ./day { Day }
import ./memory { Memory }
import ./view

// Run errands through town without meeting anyone's eye.
data Options {
  seed: u32?,  // play the same game again
}

Options is cli.Cli

// How long the program has to finish after a signal such as SIGTERM.
const time_to_stop = 5s

// Takes over the terminal, runs the view until it ends, and then puts the terminal back.
fn run_on_screen(edit today: Day) -> ui.Ending {
  (ending, received) = terminal.full_screen(time_to_stop, screen => with ScreenIo = screen.io() {
    ui.run(
      edit today,
      ui.Options { uses_mouse: false, uses_alt: false },
      (edit draft, edit provider) => with ui.View = edit provider { view.show(edit draft) },
    )
  })

  // If a signal stopped the program, it exits by that signal once main has returned.
  if received is some(signal) { Signals.exit_with_signal(signal) }
  ending
}

fn main() -> u8 {
  options = cli.read<Options>("basilisk") catch e { return cli.report(e) }
  seed = options.seed else u32(Random.below(1_000_000))
  var today = Day.new(day.Plan { walkers: 10, porters: 2, puddles: 8 }, Memory(), random.new(seed))
  ending = run_on_screen(edit today) catch e {
    return io.report(1, "basilisk: can't use the terminal: {e}")
  }

  match ending {
    :quit => 0
    :interrupted => 130  // as a shell reports Ctrl-C
  }
}
