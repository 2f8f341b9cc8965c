// A log once its text has been read: its readings, its usable pairs, and what they say of the real
// balloon.
import ./real_climb
import ./logbook { Logbook }
import ./pairing { usable_pairs }
import ./real_fall
import ./rests
import ./stuck_fixes { has_no_stuck_fix, those_not_stuck, without_stuck_fixes }
import ./track { Pair, Reading }

// A line that isn't a reading. It's left out, and the rest of the log is still used.
pub data SkippedLine { key line: Size, reason: Text }

// Where they're missing, the order of the columns and their units are assumed.
pub type Headings = found | missing

// Stuck fixes, and readings with an earlier line's time, aren't among the readings. They're only
// counted.
pub type FlightLog {
  pub readonly readings: List<Reading>,
  pub readonly pairs: List<Pair>,
  pub readonly skipped: List<SkippedLine>,
  pub readonly stuck_count: Size,
  pub readonly shared_time_count: Size,
  pub readonly headings: Headings,
}
  claim @pairs.size > 0
  // No wind is measured from a stuck fix.
  claim has_no_stuck_fix(@readings)
  claim every pair in @pairs { @readings.has(pair.from) and @readings.has(pair.to) }
  claim pairing.are_the_usable_pairs(@pairs, @readings)
  claim track.is_in_order(@readings) and pairing.follow_one_another(@pairs)
  // Time passes between any two readings, so no drift is lost for want of it.
  claim track.have_distinct_times(@readings)
  // A bad height is never a measured one.
  claim every at, reading in @readings {
    if pairing.has_bad_height(@readings, at) {
      every pair in @pairs { pair.from != reading and pair.to != reading }
    }
  }
  // No moment of a rest counts toward any wind.
  claim every first in 0..@readings.size {
    every last in 0..@readings.size {
      not rests.is_rest(@readings, first, last) or every pair in @pairs {
        pair.to.time <= @readings[first].time or @readings[last].time <= pair.from.time
      }
    }
  }

pub fn FlightLog.of(book: Logbook, skipped: [SkippedLine], headings: Headings) -> FlightLog? {
  spec wanted = those_not_stuck(in_order_of_time(book.readings))

  // Only stuck fixes are left out, and only a log with no usable pair is refused.
  claim (result is not none) == any at in 1..wanted.size { pairing.is_usable(wanted, at) }
  claim if result is some(log) {
    log.readings == wanted
      and log.stuck_count == book.readings.size - wanted.size
      and log.shared_time_count == book.shared_time_count
  }

  readings = without_stuck_fixes(in_order_of_time(book.readings))
  pairs = usable_pairs(readings)
  if pairs.is_empty() { return none }
  stuck_count = book.readings.size - readings.size
  shared_time_count = book.shared_time_count
  FlightLog { readings, pairs, skipped, stuck_count, shared_time_count, headings }
}

fn in_order_of_time(readings: [Reading]) -> List<Reading> {
  claim is_permutation(result, readings) and track.is_in_order(result)
  claim if track.have_distinct_times(readings) { track.have_distinct_times(result) }

  readings.sorted_by(reading => reading.time)
}

// Where the flock leaves from. Only readings in a usable pair count.
pub fn FlightLog.launch(self) -> Reading {
  claim real_climb.is_launch_of(@paired_readings(), result)

  // It's at a measured height, so the flock always starts within the sky.
  claim any pair in @pairs { result.height == pair.low() or result.height == pair.high() }

  real_climb.launch_of(@paired_readings())
}

// In meters a second. Only readings in a usable pair count.
pub fn FlightLog.climb_rate(self) -> F64? {
  claim real_climb.is_rate_of(@paired_readings(), result)
  claim if result is some(rate) { 0.0 < rate <= 30.0 + 1e-12 }

  real_climb.rate_of(@paired_readings())
}

// In meters a second at height 0. Only readings in a usable pair count.
pub fn FlightLog.fall_rate(self) -> F64? {
  claim real_fall.is_rate_of(@paired_readings(), result)
  claim if result is some(rate) { 1.0 <= rate <= 30.0 }

  real_fall.rate_of(@paired_readings())
}

// A reading that's in two pairs comes twice in a row.
fn FlightLog.paired_readings(self) -> List<Reading> {
  claim result.size == 2 * @pairs.size
  claim every at, pair in @pairs {
    result[2 * at] == pair.from and result[2 * at + 1] == pair.to
  }

  claim track.is_in_order(result)

  @pairs.flat_map(pair => [pair.from, pair.to])
}
