// Which keys play the dial and the back button.
import extra/term_ui as ui
import extra/tui
import ./picker { Picker }

// Returns false if the event isn't a key that could play anything.
pub fn play(edit state: Picker, event: tui.Event) -> Bool {
  key = key_of(event) else return false
  match key {
    :right | :down => state.turn(:clockwise)
    :left | :up => state.turn(:counterclockwise)
    :enter | :char(' ') => if state.is_done() { ui.quit() } else { state.press() }
    :backspace | :escape => state.back()
    :char('q') => ui.quit()
    else => {}
  }

  true
}

// Enter arrives as Ctrl-J if it was pressed while the map was loading, and some terminals send
// Ctrl-H for Backspace.
fn key_of(event: tui.Event) -> tui.Key? {
  match event {
    :key(key, :plain) => key
    :key(:char('j'), :ctrl) => :enter
    :key(:char('h'), :ctrl) => :backspace
    else => none
  }
}
