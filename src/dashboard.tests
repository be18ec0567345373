// Runs the view with no terminal, for the tests of the keys and the screen.
import extra/term_ui as ui
import extra/tui
import ./atlas { Atlas }
import ./helpers { position_of }
import ./picker { Picker }
import ./view

pub type Dashboard { pub readonly state: Picker, session: ui.Session }

pub fn Dashboard.new(map: Atlas, size: (Int, Int) = (80, 24)) -> Dashboard {
  Dashboard { state: Picker.new(map), session: ui.Session.new(size) }
}

pub fn Dashboard.resize(edit self, size: (Int, Int)) { @session.resize(size) }

// Keys don't take effect until the next frame is drawn.
pub fn Dashboard.send(edit self, bytes: Str) { @session.send_keys(bytes, uses_alt: false) }

pub fn Dashboard.frame(edit self) -> tui.Frame {
  @session.render((edit provider) => with ui.View = edit provider { view.show(edit @state) })
}

// Turns clockwise to each of these choices, and presses.
pub fn Dashboard.choose(edit self, words: [Str]) {
  for word in words {
    @send("\x1b[C".repeat(position_of(@state.screen.step.value, word)) + "\r")
    _ = @frame()
  }
}
