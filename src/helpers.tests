// Maps, and words for choices, that several modules' tests share.
import ./atlas { Atlas }
import ./steps { Choice }

pub const sample_csv: Str = embed "../maps/sample.csv"

pub fn sample_map() -> Atlas { Atlas.from_csv(sample_csv) }

pub fn map_of(rows: [Text]) -> Atlas {
  Atlas.from_csv("town,street,segment,side,first,last\n" + rows.join("\n"))
}

pub fn word_for(choice: Choice) -> Text {
  match choice {
    :start_with(field) => field.name
    :letter(letter) => "{letter}"
    :digit(digit) => "{digit}"
    :list_names => "list"
    :exact_number => "ok"
    :name(name) => name.label
    :house(house) => "{house.number} {house.segment} {house.side.name}"
  }
}
