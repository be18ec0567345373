// Why a map is refused, and the words for that.
import system

pub data MapError { line: Int, problem: Problem }

MapError is Shown {
  fn text(self) -> LogLine { "line {@line}: {message_for(@problem)}" }
}

pub type Problem =
  | no_rows
  | not_utf8
  | line_break
  | misplaced_quote
  | unclosed_quote
  | lone_cr
  | wrong_cell_count
  | repeated_column
  | missing_columns(List<Text>)
  | bad_town
  | bad_street
  | blank_segment
  | control_character
  | bad_side
  | bad_number
  | mixed_parity
  | one_point
  | overlap(earlier_line: Int)
  | different_ends(earlier_line: Int)

fn message_for(problem: Problem) -> LogLine {
  match problem {
    :no_rows => "the map has no addresses"
    :not_utf8 => "the text isn't UTF-8"
    :line_break => "a cell has a line break, perhaps after a stray quote"
    :misplaced_quote => "a cell that has a quote in it has to be in quotes, with that quote doubled"
    :unclosed_quote => "a quote isn't closed"
    :lone_cr => "a line has to end in LF or CR LF, and not in CR alone"
    :wrong_cell_count => "the row has a different number of cells than the header"
    :repeated_column => "two columns have the same name"
    :missing_columns(columns) =>
      "the header has no column for {system.unquoted_line(columns.join(", "))}"
    :bad_town => "the town needs a letter or a digit"
    :bad_street => "the street needs a letter or a digit"
    :blank_segment => "the segment is blank"
    :control_character => "a cell has a control character"
    :bad_side => "the side has to be left or right"
    :bad_number => "a house number has to be a whole number from 0 to 999,999,999"
    :mixed_parity => "the first and last numbers have to be both odd or both even"
    :one_point => "the start and the end have to be both given or both blank"
    :overlap(earlier) => "line {earlier} has one of these numbers, on the same segment and side"
    :different_ends(earlier) => "line {earlier} gives this segment a different start or end"
  }
}
