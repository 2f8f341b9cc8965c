// The height that the flock bursts at, and the entries that choose it.
import ./track { Millimeters }

pub type Problem = not_whole_meters | too_low | too_high

// An empty entry is usable, and chooses no height.
pub type Verdict = usable(Millimeters?) | refused(Problem)

// A balloon has to rise before it bursts, and no wind is known above the highest reading.
pub fn judge(entry: Str, ground: Millimeters, ceiling: Millimeters) -> Verdict {
  claim (result == :usable(none)) == entry.trim().is_empty()
  claim if result is :usable(some(_)) { number_in(entry) is not none }
  claim if number_in(entry) is some(asked) {
    match result {
      :usable(chosen) =>
        chosen is some(height) and height == asked * 1000 and ground < height <= ceiling
      :refused(:too_low) => asked * 1000 <= ground
      :refused(:too_high) => asked * 1000 > ceiling
      :refused(:not_whole_meters) => false
    }
  }

  // A height that's accepted is never quietly swapped for another.
  claim if result is :usable(some(height)) { top_for(height, ground, ceiling) == height }

  written = entry.trim()
  if written.is_empty() { return :usable(none) }
  if not is_whole_number(written) { return :refused(:not_whole_meters) }

  // A number that's too long for an Int is beyond every log.
  number = written.replace(",", "").to_int()
    else return :refused(if written.starts_with("-") { :too_low } else { :too_high })
  if number <= ground.floor_div(1000) { return :refused(:too_low) }
  if number > ceiling.floor_div(1000) { return :refused(:too_high) }
  :usable(number * 1000)
}

spec fn number_in(entry: Str) -> Int? {
  if is_whole_number(entry.trim()) { entry.trim().replace(",", "").to_int() } else { none }
}

// Commas may only part the thousands. In 6000,5 or 0,500 one is a decimal mark.
fn is_whole_number(text: Str) -> Bool {
  groups = (text.strip_prefix("-") else text).split(',').list()
  are_digits = groups.all(group => group.size > 0 and group.bytes.all(byte => byte.is_digit()))
  if groups.size == 1 { return are_digits }
  are_digits
    and groups[0].size <= 3
    and not groups[0].starts_with("0")
    and groups[1..].all(group => group.size == 3)
}

// A height that was chosen for one log may not fit the next. The flock then bursts at the highest
// reading, as it does when none is chosen.
pub fn top_for(chosen: Millimeters?, ground: Millimeters, ceiling: Millimeters) -> Millimeters {
  if chosen is some(height) and ground < height <= ceiling { height } else { ceiling }
}
