// The words that the page knows in a log's headings and units.

pub type Quantity = time | height | east | north

pub table quantity_named(word: Str) -> Quantity? {
  "time" or "timestamp" or "elapsed" or "seconds" or "minutes" => :time
  "height" or "altitude" or "alt" => :height
  "east" or "easting"             => :east
  "north" or "northing"           => :north
  else                            => none
}

pub table millimeters_in(word: Str) -> F64? {
  "mm" or "millimeters" or "millimetres"       => 1.0
  "cm" or "centimeters" or "centimetres"       => 10.0
  "m" or "meter" or "meters" or "metre" or "metres" => 1000.0
  "km" or "kms" or "kilometer" or "kilometers" => 1_000_000.0
  "kilometre" or "kilometres"                  => 1_000_000.0
  "ft" or "foot" or "feet"                     => 304.8
  "yd" or "yds" or "yard" or "yards"           => 914.4
  "mi" or "mile" or "miles"                    => 1_609_344.0
  else                                         => none
}

pub table milliseconds_in(word: Str) -> F64? {
  "ms" or "msec" or "millis" or "millisecond" or "milliseconds" => 1.0
  "s" or "sec" or "secs" or "second" or "seconds" => 1000.0
  "min" or "mins" or "minute" or "minutes"  => 60_000.0
  "h" or "hr" or "hrs" or "hour" or "hours" => 3_600_000.0
  else                                      => none
}

// Words which show that a column is in none of the units above.
pub table is_other_unit(word: Str) -> Bool {
  "nautical" or "nmi" or "nm" or "kft" or "inches" => true
  "deg" or "degrees" or "hpa" or "mbar" => true
  "per" or "mph" or "kph" or "knots" or "speed" or "velocity" => true
  "us" or "micros" or "microseconds" or "days" or "hhmm" or "hhmmss" => true
  "tenths" or "hundreds" or "thousand" or "thousands" or "1000" => true
  else                                  => false
}

// Words that headings have besides the names and the units above.
table is_shorthand(word: Str) -> Bool {
  "lat" or "lon" or "latitude" or "longitude" or "msl" or "amsl" or "asl" or "agl" => true
  else => false
}

pub fn is_heading_word(word: Str) -> Bool {
  (word.size == 1 and not word[0].is_digit())
    or quantity_named(word) is not none
    or is_unit(word)
    or is_shorthand(word)
}

// Whether a word shows that there's a unit, known or not.
pub fn is_unit(word: Str) -> Bool {
  millimeters_in(word) is not none or milliseconds_in(word) is not none or is_other_unit(word)
}

// These would otherwise leave a stray "s" or "m", or be lost.
const respellings = [
  ("'s", ""), ("’s", ""), ("m.s.l", "msl"), ("a.s.l", "asl"), ("0.", "0"), ("µ", "u"), ("μ", "u"),
  ("°", " deg "),
]

// The runs of letters and the runs of digits.
pub fn words_of(heading: Str) -> List<Text> {
  var plain = heading.lower_ascii(), spaced = "", was_digit = false
  for (written, meant) in respellings { plain = plain.replace(written, meant) }
  for letter in plain.chars {
    if letter.is_digit() != was_digit { spaced.push(' ') }
    was_digit = letter.is_digit()
    spaced.push_char(if was_digit or letter is 'a'..='z' { letter } else { ' ' })
  }

  spaced.words().list().map(word => "{word}")
}
