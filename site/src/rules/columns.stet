// Works out from a log's headings which column is which, and what units it's in.

pub type Quantity = time | height | east | north

// `scale` is how many millimeters or milliseconds the column's unit has. It's none if the heading
// gives a unit that isn't known, since a guess could be out by any amount.
pub data Column { quantity: Quantity, at: Size, scale: F64? }

table quantity_named(word: Str) -> Quantity? {
  "time" or "timestamp" or "elapsed" or "seconds" or "minutes" => :time
  "height" or "altitude" or "alt" => :height
  "east" or "easting"             => :east
  "north" or "northing"           => :north
  else                            => none
}

table millimeters_in(word: Str) -> F64? {
  "cm"                                 => 10.0
  "m" or "meters" or "metres"          => 1000.0
  "km" or "kilometers" or "kilometres" => 1_000_000.0
  "ft" or "feet"                       => 304.8
  "yd" or "yards"                      => 914.4
  "mi" or "miles"                      => 1_609_344.0
  else                                 => none
}

table milliseconds_in(word: Str) -> F64? {
  "ms" or "millis" or "milliseconds"  => 1.0
  "s" or "sec" or "secs" or "seconds" => 1000.0
  "min" or "mins" or "minutes"        => 60_000.0
  "h" or "hr" or "hrs" or "hours"     => 3_600_000.0
  else                                => none
}

fn words_of(heading: Str) -> List<Text> {
  var letters = ""
  for letter in heading.lower_ascii().chars {
    letters.push_char(if letter is 'a'..='z' { letter } else { ' ' })
  }

  letters.words().list().map(word => "{word}")
}

// Every column whose heading names this quantity.
pub fn named(quantity: Quantity, headings: [Text]) -> List<Column> {
  var columns = List<Column>()
  for at, heading in headings {
    if words_of(heading).any(word => quantity_named(word) == quantity) {
      columns.push(Column { quantity, at, scale: scale_of(quantity, heading) })
    }
  }

  columns
}

pub fn all_named(headings: [Text]) -> List<Column> {
  Quantity.all.flat_map(quantity => named(quantity, headings))
}

// How many of the four quantities these headings name, counting only the first in each.
pub fn count_named(headings: [Text]) -> Int {
  Set.of(headings.filter_map(heading => words_of(heading).filter_map(quantity_named).first())).size
}

// A heading that gives no unit means seconds or meters.
fn scale_of(quantity: Quantity, heading: Str) -> F64? {
  for word in words_of(heading) {
    scale = if quantity == :time { milliseconds_in(word) } else { millimeters_in(word) }
    if scale is not none { return scale }
  }

  if heading.has('(') or heading.has('[') { none } else { 1000.0 }
}
