// Runs the view with no terminal, for the tests of the keys and the screen.
import extra/term_ui as ui
import extra/tui
import ./atlas { Atlas }
import ./helpers { keys_for, turns_to }
import ./picker { Picker }
import ./view

// For tests that generate their moves.
pub table Key | move: Str {
  turn        | "R"
  turn_back   | "L"
  press       | "P"
  go_back     | "B"
}

pub type Dashboard { pub readonly state: Picker, session: ui.Session }

pub fn Dashboard.new(map: Atlas, size: (Int, Int) = (80, 24)) -> Dashboard {
  Dashboard { state: Picker.new(map), session: ui.Session.new(size) }
}

pub fn Dashboard.resize(edit self, size: (Int, Int)) { @session.resize(size) }

// Keys don't take effect until the next frame is drawn.
pub fn Dashboard.send(edit self, bytes: Str) { @session.send_keys(bytes, uses_alt: false) }

pub fn Dashboard.play(edit self, moves: Str) { @send(keys_for(moves)) }

pub fn Dashboard.frame(edit self) -> tui.Frame {
  @session.render((edit provider) => with ui.View = edit provider { view.show(edit @state) })
}

// Turns clockwise to the choice with this word.
pub fn Dashboard.point_at(edit self, word: Str) {
  @play("R".repeat(turns_to(@state.screen, word)))
  _ = @frame()
}

// A route is the words of the choices that the driver makes.
pub fn Dashboard.follow(edit self, route: [Str]) {
  for word in route {
    @point_at(word)
    @play("P")
    _ = @frame()
  }
}
