// Reads a balloon's log from CSV, or from rows that were copied out of a spreadsheet.
import ../flight_log { FlightLog, SkippedLine }
import ../logbook { Logbook }
import ./headings { Header }
import ./layout { Layout }
import ./problem { Problem }
import ./rows { rows_of }

pub fn parse(text: Str) -> FlightLog fails Problem {
  rows = rows_of(text)
  first = rows.first_where(row => not row.is_comment()) else fail Problem.empty
  header = Header(rows)

  // With no headings, the first row shows how many cells the others may have.
  width = if header.headings() is :found { header.names.size } else { max(first.cells.size, 4) }
  layout = Layout(header.names, width)

  var book = Logbook(), skipped = List<SkippedLine>()
  for row in rows {
    role = header.role_of(row, not book.readings.is_empty())
    match role {
      :headings | :units | :comment => continue
      :stray_units => fail Problem.stray_units(row.line)
      :title | :reading => {
        entry = layout.entry_in(row, book.calendar) catch SkippedLine(line) {
          if role is :reading { skipped.push(line) }
          continue
        }

        book.add(entry)
      }
    }
  }

  FlightLog.of(book, skipped, header.headings())
    else fail Problem.no_pairs(skipped, header.headings())
}
