// The three headings, which show what has been chosen and what's being spelled.
import extra/tui { Run }
import ./fitting
import ./steps { Question, Step }
import ./styles { chosen, filled_in, muted }
import ./wording

pub const count = 3

pub data Heading { runs: List<Run>, is_asked: Bool = false }

// The town, the street or the place on it.
type Part { title: Text, answer: Text? = none, is_asked: Bool = false }

pub fn for_step(step: Step, columns: Int) -> List<Heading> {
  parts: [Part; count] = [
    Part { title: "Town", answer: step.town, is_asked: step.question is :name(:town, _) },
    Part { title: "Street", answer: step.street, is_asked: step.question is :name(:street, _) },
    place_part(step.question),
  ]

  // The answers line up, in the ninth column unless the last title is too long for that.
  width = max(parts[count - 1].title.size + 1, 8)
  parts.map(it => {
    title = it.title.pad_end(width)
    runs = if it.is_asked { spelling(title, step, columns) } else { answered(title, it.answer) }
    Heading { runs, is_asked: it.is_asked }
  })
}

// Its title says what kind of destination it is.
fn place_part(asked: Question) -> Part {
  match asked {
    :order | :name(:town | :street, _) => Part { title: "Number" }
    :number(_) => Part { title: "Number", is_asked: true }
    :kind_of_place => Part { title: "Number", answer: "none" }
    :answered(:house(house)) => Part { title: "Number", answer: "{house.number}" }
    :answered(:middle(_)) => Part { title: "Place", answer: wording.choice(:middle) }
    :name(:other_street, _) => Part { title: "Junction", is_asked: true }
    :point(other) | :answered(:junction(other, _)) => Part { title: "Junction", answer: other }
  }
}

fn answered(title: Str, answer: Text?) -> List<Run> {
  var runs: List<Run> = [Run { text: title, style: muted }]
  if answer is some(text) { runs.push(Run { text, style: chosen }) }
  runs
}

// The driver needs the end of the spelling, so its start gives way, and then the title.
fn spelling(title: Str, step: Step, columns: Int) -> List<Run> {
  var runs = List<Run>()
  for position, letter in step.typed() {
    style = if step.chosen_at.has(position) { chosen } else { filled_in }
    runs.push(Run { text: "{letter}", style })
  }

  runs.push(Run { text: "_", style: muted })

  // The least that's worth showing is …, the last letter and the _.
  least = min(tui.row_width(runs), 1 + tui.row_width(runs.last_items(2)))
  if title.size + least > columns { return fitting.ending(runs, columns) }
  [Run { text: title, style: chosen }] + fitting.ending(runs, columns - title.size)
}
