// Works out from a log's headings which column is which, and what units it's in.
import ./problem { Problem }
import ./vocabulary {
  Quantity, is_other_unit, is_shorthand, millimeters_in, milliseconds_in, quantity_named, words_of,
}

// `scale` is how many millimeters or milliseconds the column's unit has. It's none if the heading
// gives a unit that isn't known, since a guess could be out by any amount.
pub data Column { quantity: Quantity, at: Size, scale: F64? }

// The number in one of this column's cells, in millimeters or milliseconds.
pub fn Column.amount_in(self, cell: Str) -> Int? {
  number = try cell.to_float()
  scale = @scale else fail Problem.unknown_unit(@quantity)
  (number * scale).round().to_int()
}

// Every column whose heading names this quantity.
pub fn named(quantity: Quantity, headings: [Text]) -> List<Column> {
  var columns = List<Column>()
  for at, heading in headings {
    if words_of(heading).any(word => quantity_named(word) == quantity) {
      columns.push(Column { quantity, at, scale: scale_of(quantity, heading) })
    }
  }

  columns
}

pub fn all_named(headings: [Text]) -> List<Column> {
  Quantity.all.flat_map(quantity => named(quantity, headings))
}

// How many of the four quantities these headings name, counting only the first in each.
pub fn count_named(headings: [Text]) -> Int {
  Set.of(headings.filter_map(heading => words_of(heading).filter_map(quantity_named).first())).size
}

pub fn states_an_amount(cell: Text) -> Bool {
  count_named([cell]) > 0 and cell.cut('(').0.words().list().any(word => word[0].is_digit())
}

// Whether a cell, or what it has in brackets, is written as a heading is. That takes over two
// thirds of its words, which "time x y z temp" has and "wind north-east" hasn't.
pub fn is_like_a_heading(cell: Str) -> Bool {
  alike = cell.replace("[", "(")
  alike.split('(').list().any(part => {
    words = words_of(part)
    3 * words.count(word => is_heading_word(word)) > 2 * words.size
  })
}

fn is_heading_word(word: Str) -> Bool {
  (word.size == 1 and not word[0].is_digit())
    or quantity_named(word) is not none
    or is_unit(word)
    or is_shorthand(word)
}

// Whether a word shows that there's a unit, known or not.
fn is_unit(word: Str) -> Bool {
  millimeters_in(word) is not none or milliseconds_in(word) is not none or is_other_unit(word)
}

type Unit = unstated | known(scale: F64) | unknown

// What's in brackets comes first. A heading with no brackets and no unit means seconds or meters.
fn scale_of(quantity: Quantity, heading: Str) -> F64? {
  alike = heading.replace("[", "(")
  (name, brackets) = alike.cut('(')
  for part in [brackets else "", name] {
    match unit_in(quantity, words_of(part)) {
      :known(scale) => return scale
      :unknown => return none
      :unstated => continue
    }
  }

  if brackets is none { 1000.0 } else { none }
}

fn unit_in(quantity: Quantity, words: [Text]) -> Unit {
  if words.any(word => is_other_unit(word)) { return :unknown }
  var unit = Unit.unstated
  for at, word in words {
    scale =
      (if quantity == :time { milliseconds_in(word) } else { millimeters_in(word) }) else continue

    // "100 ft" isn't feet, and "m/s" isn't meters.
    is_multiple = at > 0 and words[at - 1] is "10" | "100" | "000" | "01" | "001"
    is_speed =
      quantity != :time and at + 1 < words.size and milliseconds_in(words[at + 1]) is not none
    if is_multiple or is_speed or (unit is :known(other) and other != scale) { return :unknown }
    unit = :known(scale)
  }

  unit
}

// By itself, 1000 is a figure and not a unit.
pub fn mentions_a_unit(cell: Str) -> Bool {
  words_of(cell).any(word => word is "utc" | "gmt" or (is_unit(word) and word != "1000"))
}

pub fn starts_with_a_unit(cell: Str) -> Bool {
  words_of(cell).first() is some(word) and mentions_a_unit(word)
}

pub fn is_one_word(cell: Str) -> Bool { words_of(cell).size == 1 }

pub fn with_units(headings: [Text], units: [Text]) -> List<Text> {
  List.filled_by(headings.size, at => {
    unit = (units.get(at) else "").trim_prefix("#").trim()
    if unit.is_empty() { headings[at] } else { "{headings[at]} ({unit})" }
  })
}
