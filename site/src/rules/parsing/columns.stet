// Works out from a log's headings which column is which, and what units it's in.
import ./problem { Problem }
import ./vocabulary {
  Quantity, is_other_unit, millimeters_in, milliseconds_in, quantity_named, words_of,
}

// `scale` is how many millimeters or milliseconds the column's unit has. It's none if the heading
// gives a unit that isn't known, since a guess could be out by any amount.
pub data Column { quantity: Quantity, at: Size, scale: F64? }

// The number in one of this column's cells, in millimeters or milliseconds.
pub fn Column.amount_in(self, cell: Str) -> Int? {
  number = try cell.to_float()
  scale = @scale else fail Problem.unknown_unit(@quantity)
  (number * scale).round().to_int()
}

// Every column whose heading names this quantity.
pub fn named(quantity: Quantity, headings: [Text]) -> List<Column> {
  var columns = List<Column>()
  for at, heading in headings {
    if words_of(heading).any(word => quantity_named(word) == quantity) {
      columns.push(Column { quantity, at, scale: scale_of(quantity, heading) })
    }
  }

  columns
}

pub fn all_named(headings: [Text]) -> List<Column> {
  Quantity.all.flat_map(quantity => named(quantity, headings))
}

type Unit = unstated | known(scale: F64) | unknown

// What's in brackets comes first. A heading with no brackets and no unit means seconds or meters.
fn scale_of(quantity: Quantity, heading: Str) -> F64? {
  alike = heading.replace("[", "(")
  (name, brackets) = alike.cut('(')
  for part in [brackets else "", name] {
    match unit_in(quantity, words_of(part)) {
      :known(scale) => return scale
      :unknown => return none
      :unstated => continue
    }
  }

  if brackets is none { 1000.0 } else { none }
}

fn unit_in(quantity: Quantity, words: [Text]) -> Unit {
  if words.any(word => is_other_unit(word)) { return :unknown }
  var unit = Unit.unstated
  for at, word in words {
    scale =
      (if quantity == :time { milliseconds_in(word) } else { millimeters_in(word) }) else continue

    // "100 ft" isn't feet, and "m/s" isn't meters.
    is_multiple = at > 0 and words[at - 1] is "10" | "100" | "000" | "01" | "001"
    is_speed =
      quantity != :time and at + 1 < words.size and milliseconds_in(words[at + 1]) is not none
    if is_multiple or is_speed or (unit is :known(other) and other != scale) { return :unknown }
    unit = :known(scale)
  }

  unit
}

// Each heading, with any unit from the cell under it in brackets.
pub fn with_units(headings: [Text], units: [Text]) -> List<Text> {
  List.filled_by(headings.size, at => {
    unit = (units.get(at) else "").trim_prefix("#").trim()
    if unit.is_empty() { headings[at] } else { "{headings[at]} ({unit})" }
  })
}
