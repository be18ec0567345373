// Draws letters in a ring around a hub, as a dial's face. Each row of the ring's sides has one
// letter on the left and one on the right, and the rest share the top and bottom rows.
import extra/tui { Frame, Run }

pub const min_columns = 28
pub const min_rows = 7

// The columns from one letter to the next, which leave room for a wide letter and a highlight.
const pitch = 3

// A smaller ring would run into its hub, so it has empty slots.
const min_slots = 8

// If the letters don't all fit, this draws the page of them that has the one at `focus`. A ring of
// ten has room for 11 columns under its hub.
pub fn draw(edit frame: Frame, letters: [Run], focus: Size, hub: Run, under_hub: Run? = none) {
  require frame.columns >= min_columns and frame.rows >= min_rows and focus < letters.size

  max_side = min(frame.rows - 2, frame.columns / 3 - 3)
  max_top = (frame.columns - 2 * bulge(max_side + 1) - 2) / pitch
  pages = letters.size.ceil_div(2 * (max_side + max_top))
  page_size = letters.size.ceil_div(pages)
  page = focus / page_size
  shown = letters[page * page_size..].first_items(page_size)

  // This is drawn first, since a long one reaches the letters and has to give way to them.
  if pages > 1 {
    frame.put(0, 0, "{page + 1}/{pages}", tui.Style { dim: true })
  }

  center = frame.columns / 2
  count = max(shown.size, min_slots)
  side = max(min(max_side, count * 3 / 8), count.ceil_div(2) - max_top)
  for index, (across, row) in slots(count, side, frame.columns, frame.rows)[..shown.size] {
    put_centered(edit frame, center + across, row, shown[index])
  }

  put_centered(edit frame, center, (frame.rows - 1) / 2, hub)
  if under_hub is some(run) {
    put_centered(edit frame, center, (frame.rows - 1) / 2 + 1, run)
  }
}

// How many columns the sides of a ring of this height curve out past the ends of its top row. Even
// the smallest has to clear the hub.
fn bulge(height: Int) -> Int { max(height - 2, 2 * pitch) }

// Returns each letter's distance right of the center, and its row, clockwise from the top left.
fn slots(count: Int, side: Int, columns: Int, rows: Int) -> List<(Int, Int)> {
  top_count = (count - 2 * side).ceil_div(2)
  bottom_count = count - 2 * side - top_count

  // A ring of a few letters, such as the digits, is spread out to leave room for the hub.
  var spread = max(min(min((rows - 1) / (side + 1), columns / 15), 3), 1)
  while spread > 1 and width(top_count, side, spread) > columns { spread -= 1 }
  height = (side + 1) * spread
  top = (rows - 1) / 2 - height / 2
  gap = pitch * spread

  var found = List<(Int, Int)>()
  for index in 0..top_count { found.push((index * gap - (top_count - 1) * gap / 2, top)) }
  reach = List.filled_by(side, index => {
    slope = F64(2 * index + 1 - side) / F64(side + 1)
    curve = (F64(bulge(height)) * (1 - slope * slope).sqrt()).round().to_int()
      else panic("a slope is between -1 and 1")
    (top_count - 1) * gap / 2 + curve
  })

  for index in 0..side { found.push((reach[index], top + (index + 1) * spread)) }
  for index in reverse 0..bottom_count {
    found.push((index * gap - (bottom_count - 1) * gap / 2, top + height))
  }

  for index in reverse 0..side { found.push((-reach[index], top + (index + 1) * spread)) }
  found
}

fn width(top_count: Int, side: Int, spread: Int) -> Int {
  (top_count - 1) * pitch * spread + 2 * bulge((side + 1) * spread) + 5
}

fn put_centered(edit frame: Frame, center: Int, row: Int, run: Run) {
  frame.put(center - (tui.display_width(run.text) - 1) / 2, row, run.text, run.style)
}
