// greens
//
// A practice green, for learning to read a putt with your feet.
import cli
import io
import screen_io { ScreenIo }
import terminal
import extra/term_ui as ui
import ./app { App }
import ./green
import ./record { Record }
import ./record_file
import ./view

// The record's file is only ever changed by merging, which loses nothing.
claim never uses files except [record_file.usual_path, record_file.merge]

// Walk a green, feel its slope and putt. Then see how it really lay.
data Options {
  green: green.Number?,  // start on green number N, and not the first that you haven't played
  record: cli.File?,     // keep your record in FILE
}

Options is cli.Cli { green as "--green N", record as "--record FILE" }

// How long the program has to finish after a signal such as SIGTERM.
const time_to_stop = 5s

// The screen stands still during a save, so it doesn't wait long for another window's.
const max_wait_on_screen = 2s

// `size_at_save` is how many attempts the record had at the last try to save it, and `warning` is
// set if that failed.
type State { app: App, size_at_save: Size, warning: Text? = none }

fn save(path: Path, edit state: State, wait: Duration) {
  state.app.catch_up(record_file.merge(path, state.app.record, wait))
  state.warning = none
}

fn State.has_new_putt(self) -> Bool { @app.record.attempts.size != @size_at_save }

// Saves each putt as it's struck. If that fails she can play on, since the next save includes it.
// The timer makes saving an event of its own, so that a panic in it can't undo the strike.
fn save_new_putt(path: Path, edit state: State) {
  if not (state.has_new_putt() and ui.after("save {state.app.record.attempts.size}", 1ms)) {
    return
  }

  save(path, edit state, max_wait_on_screen) catch e {
    state.warning = "Your record isn't saved: {e}"
  }

  state.size_at_save = state.app.record.attempts.size
}

// Takes over the terminal, runs the view until it ends, and then puts the terminal back. Returns
// the exit code.
fn play(path: Path, edit state: State) -> u8 {
  options = ui.Options { uses_mouse: false, uses_alt: false }
  (ending, received) = terminal.full_screen(time_to_stop, screen => with ScreenIo = screen.io() {
    ui.run(edit state, options, (edit draft, edit provider) => with ui.View = edit provider {
      view.show(edit draft.app, draft.warning)
      save_new_putt(path, edit draft)
    })
  })

  // If a signal stopped the program, it exits by that signal once main has returned.
  if received is some(signal) { Signals.exit_with_signal(signal) }
  match ending {
    :quit => 0
    :interrupted => 130  // as a shell reports Ctrl-C
  }
}

pub fn main() -> u8 {
  options = cli.read<Options>("greens") catch e { return cli.report(e) }
  path = (options.record?.path() else record_file.usual_path()) catch e {
    return io.report(1, "greens: there's nowhere to keep your record: {e}")
  }

  // This creates a missing file, so she hears of a bad path before she has played.
  record = record_file.merge(path, Record.new(), forever) catch e {
    return io.report(1, "greens: can't use the record in {path.display()}: {e}")
  }

  var state = State {
    size_at_save: record.attempts.size,
    app: App.new(options.green else record.first_unplayed_green(), record),
  }

  status = play(path, edit state) catch e { io.report(1, "greens: can't use the terminal: {e}") }
  if state.has_new_putt() or state.warning is not none {
    save(path, edit state, forever) catch e {
      return io.report(1, "greens: your last putts weren't saved: {e}")
    }
  }

  status
}
