// Maps, keys and words for choices that several modules' tests share.
import ./atlas { Atlas }
import ./picker { Screen }
import ./steps { Choice, Step }

pub const sample_csv: Str = embed "../maps/sample.csv"

pub fn sample_map() -> Atlas { Atlas.from_csv(sample_csv) }

pub const header = "town,street,segment,side,first,last\n"

pub fn map_of(rows: [Text]) -> Atlas { Atlas.from_csv(header + rows.join("\n")) }

pub fn csv_with_points(rows: [Text]) -> Text {
  "town,street,segment,side,first,last,start,end\n" + rows.join("\n")
}

pub fn map_with_points(rows: [Text]) -> Atlas { Atlas.from_csv(csv_with_points(rows)) }

// The map of the cases for junctions, and for streets without a number.
pub const york_rows: List<Text> = [
  "York,High Street,S1,left,1,9,A,B",
  "York,High Street,S1,right,2,10,,",
  "York,High Street,S2,left,11,19,B,C",
  "York,High Street,S3,left,21,29,C,D",
  "York,Mill Lane,S4,left,1,3,B,E",
  "York,The Crescent,S5,,,,C,A",
  "Acomb,High Street,S6,left,1,5,D,F",
  "Acomb,Ferry Road,S7,right,2,4,G,D",
  "York,Park Row,S8,left,1,1,H,I",
]

pub fn york() -> Atlas { map_with_points(york_rows) }

// The map of the cases for choices that are taken for the driver. No street is in both towns.
pub const short_cut_rows: List<Text> = [
  "York,High Street,S1,left,1,9,A,B",
  "York,High Street,S1,right,2,10,,",
  "York,High Street,S2,left,11,19,B,C",
  "York,Mill Lane,S3,left,1,3,B,D",
  "York,The Crescent,S4,,,,C,A",
  "Acomb,Ferry Road,S5,right,2,4,E,F",
  "Acomb,The Green,S6,,,,G,H",
]

pub fn short_cuts() -> Atlas { map_with_points(short_cut_rows) }

pub const two_streets_rows: List<Text> = [
  "York,High Street,S1,left,1,3,A,B",
  "York,Mill Lane,S2,left,1,3,B,C",
]

// High Street meets six streets, each at a point of its own, and doesn't meet two others.
pub fn six_junctions() -> Atlas {
  var rows: List<Text> = ["York,Zion Place,Z,left,1,9,Z1,Z2", "York,Market Street,M,left,1,9,,"]
  for at, street in [
    "Ash Road", "Ash Grove", "Bell Lane", "Old Mill Road", "Mill Lane", "Park Row",
  ] {
    rows.push("York,High Street,H{at},,,,P{at},P{at + 1}")
    rows.push("York,{street},S{at},left,1,9,P{at},Q{at}")
  }

  map_with_points(rows)
}

// Tests write keys as moves. R and L turn the dial, P presses it, B goes back and q quits. Spaces
// only group them.
pub fn keys_for(moves: Str) -> Text { moves.chars.map(move => Text(key_for(move))).join("") }

table key_for(move: Char) -> Str {
  'R'  => "\x1b[C"
  'L'  => "\x1b[D"
  'P'  => "\r"
  'B'  => "\x7f"
  'q'  => "q"
  ' '  => ""
  else => panic("that isn't a move")
}

pub fn word_for(choice: Choice) -> Text {
  match choice {
    :start_with(field) => field.name
    :letter(letter) => "{letter}"
    :digit(digit) => "{digit}"
    :list_names => "list"
    :exact_number => "ok"
    :name(name) => name.label
    :house(house) => "{house.number} {house.segment} {house.side.name}"
    :no_number => "no number"
    :middle => "middle"
    :junction => "junction"
    :point(corner) => "{corner.segment} {corner.position}"
  }
}

// Where the choice with this word is among the step's choices.
pub fn position_of(step: Step, word: Str) -> Size {
  words = step.choices.map(choice => word_for(choice))
  words.find(word) else panic("{word} isn't among {words}")
}

// How many clockwise turns bring the dial to the choice with this word.
pub fn turns_to(screen: Screen, word: Str) -> Int {
  (position_of(screen.step.value, word) - screen.pointer).floor_mod(screen.step.choices.size)
}
