// The result's picture: the segment, with a sign at the destination.
import extra/tui { Style }
import ./places { Place }
import ./ranges { Side, at_end }
import ./styles { muted, offered, pointed_at }

// The sign, its arrow and the road, which is wide enough for the words at its ends.
const min_rows = 5
const min_columns = 14

pub fn fits(columns: Int, rows: Int) -> Bool { columns >= min_columns and rows >= min_rows }

// The segment runs from left to right, so its left side is above it.
pub fn draw(edit frame: tui.Frame, place: Place) {
  column = place.position() * (frame.columns - 1) / at_end
  match place {
    :house(house) => draw_beside_road(edit frame, column, house.side, "{house.number}")
    :middle(_) => draw_on_road(edit frame, column, "Middle")
    :junction(_, _) => draw_on_road(edit frame, column, "Junction")
  }
}

fn draw_beside_road(edit frame: tui.Frame, column: Int, side: Side, sign: Str) {
  // The sign is three rows from the middle of the road.
  middle = frame.rows / 2
  road_row = if side is :left { max(middle, 3) } else { min(middle, frame.rows - 4) }
  (arrow, outward) = if side is :left { ("▼", -1) } else { ("▲", 1) }
  draw_road(edit frame, road_row, words_row: road_row)
  frame.put(column, road_row + 2 * outward, arrow, offered)
  draw_sign(edit frame, column, road_row + 3 * outward, sign)
}

// The words for the ends go below the road, where the mark can't cover them.
fn draw_on_road(edit frame: tui.Frame, column: Int, sign: Str) {
  road_row = frame.rows / 2
  draw_road(edit frame, road_row, words_row: road_row + 2)
  frame.put(column, road_row, "◆", offered)
  draw_sign(edit frame, column, road_row - 2, sign)
}

fn draw_road(edit frame: tui.Frame, road_row: Int, words_row: Int) {
  frame.put(0, road_row - 1, "━".repeat(frame.columns), Style {})
  frame.put(0, road_row, "╴ ".repeat(frame.columns / 2), muted)
  frame.put(0, road_row + 1, "━".repeat(frame.columns), Style {})
  frame.put(0, words_row, "start → ", muted)
  frame.put(frame.columns - 6, words_row, " → end", muted)
}

fn draw_sign(edit frame: tui.Frame, column: Int, row: Int, text: Str) {
  sign = " {text} "
  frame.put(max(min(column - sign.size / 2, frame.columns - sign.size), 0), row, sign, pointed_at)
}
