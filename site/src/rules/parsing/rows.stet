// Splits a log's text into rows of cells.
import csv
import ./problem { Problem }

pub data Row { line: Size, cells: List<Text> } where cells.size > 0

pub fn Row.is_comment(self) -> Bool { @cells[0].starts_with("#") }

// A row that's too short has empty cells beyond its end.
pub fn Row.cell(self, at: Size) -> Str { @cells.get(at) else "" }

// Leaves out blank rows.
pub fn rows_of(text: Str) -> List<Row> {
  separator = csv.guess_separator(text)
  repaired = csv.repair(text, separator, csv.Leniency { quotes: :allow_bare })
  var reader = csv.reader(repaired, separator), rows = List<Row>()
  loop {
    has_row = reader.next() catch error { fail Problem.not_csv(error.line) }
    if not has_row { return rows }

    // Spreadsheets use semicolons in the countries that write a decimal comma.
    cells = reader.row.map(
      cell => "{(if separator == ';' { cell.replace(",", ".") } else { cell }).trim()}"
    )
    if cells.all(cell => cell.is_empty()) { continue }
    rows.push(Row { line: reader.line, cells })
  }
}
