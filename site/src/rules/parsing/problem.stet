import ../flight_log { Headings, SkippedLine }
import ./vocabulary { Quantity }

// Why none of a log can be used.
pub type Problem =
  | empty
  | not_csv(line: Size)
  | rival_headings(one: Size, other: Size)
  | missing_column(Quantity)
  | repeated_column(Quantity)
  | shared_column
  | unknown_unit(Quantity)
  | stray_units(line: Size)
  | no_pairs(skipped: List<SkippedLine>, headings: Headings)

pub fn Problem.message(self) -> Text {
  match self {
    :empty => "The log is empty."
    :not_csv(line) => "Line {line} can't be split into cells. Check its quotation marks."
    :rival_headings(one, other) => "Lines {one} and {other} both look like headings. Delete one."
    :missing_column(quantity) => "No column is headed “{quantity.name}”."
    :repeated_column(quantity) => "Several columns could be “{quantity.name}”. Rename all but one."
    :shared_column => "Time, height, east and north each need a column of their own."
    :unknown_unit(:time) => "The unit of “time” isn't known. Use ms, s, min or h."
    :unknown_unit(quantity) => "The unit of “{quantity.name}” isn't known. Use m, km, ft or mi."
    :stray_units(line) =>
      "Line {line} looks like units. Put those in one row, just under the headings."
    :no_pairs([first, ..], _) => "No wind can be measured. On line {first.line}, {first.reason}."
    :no_pairs(_, _) =>
      "No wind can be measured. That takes two readings of a balloon going up or down."
  }
}
