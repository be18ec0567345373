// dial MAP
//
// Lets a driver enter an address from MAP with one dial and a back button, and prints the result.
import cli
import io
import screen_io { ScreenIo }
import terminal
import extra/term_ui as ui
import ./atlas { Atlas }
import ./picker { Picker }
import ./view
import ./wording

// Picks an address with one dial and a back button. MAP is a CSV file with the columns town,
// street, segment, side, first and last, and perhaps start and end.
data Options { map: cli.File }

Options is cli.Cli { map as "MAP" }

// How long the program has to finish after a signal such as SIGTERM.
const time_to_stop = 5s

// Takes over the terminal, even if the result is going to a file, and puts it back afterward.
fn run_on_screen(edit state: Picker) -> ui.Ending {
  options = ui.Options { uses_mouse: false, uses_alt: false }
  (ending, received) = terminal.take_over_output(() => {
    terminal.full_screen(time_to_stop, screen => with ScreenIo = screen.io() {
      ui.run(edit state, options, (edit draft, edit provider) => with ui.View = edit provider {
        view.show(edit draft)
      })
    })
  })

  // If a signal stopped the program, it exits by that signal once main has returned.
  if received is some(signal) { Signals.exit_with_signal(signal) }
  ending
}

fn main() -> u8 {
  options = cli.read<Options>("dial") catch e { return cli.report(e) }
  map = Atlas.from_bytes(io.read(options.map.path())) catch e {
    return io.report(2, "dial: can't load the map: {e}")
  }

  var state = Picker.new(map)
  ending = run_on_screen(edit state) catch e {
    return io.report(2, "dial: can't use the terminal: {e}")
  }

  if ending is :interrupted { return 130 }  // as a shell reports Ctrl-C
  Console.print(wording.report(state) else return 1)
  0
}
