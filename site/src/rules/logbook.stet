// Collects a log's readings line by line. Of those with the same time, it keeps only the first.
import ./days { Days }
import ./track { Milliseconds, Reading, have_distinct_times }

// A time with a minus sign is counted from the launch, so it says nothing of what day it is.
pub data Entry { reading: Reading, has_minus_sign: Bool }

// `calendar` gives the next line's clock time its day.
pub type Logbook {
  pub readonly readings: List<Reading> = [],
  pub readonly calendar: Days,
  pub readonly shared_time_count: Size = 0,
  times: Set<Milliseconds> = Set(),
}
  claim have_distinct_times(@readings)
  claim every time: Milliseconds {
    @times.has(time) == any kept in @readings { kept.time == time }
  }

pub fn Logbook.new() -> Logbook { Logbook { calendar: Days() } }

pub fn Logbook.add(edit self, entry: Entry) {
  // A reading with the time of an earlier one is counted, and changes nothing else.
  claim if any earlier in old @readings { earlier.time == entry.reading.time } {
    identical(self, Logbook { ..old self, shared_time_count: old @shared_time_count + 1 })
  } else {
    @readings == old @readings + [entry.reading] and @shared_time_count == old @shared_time_count
  }

  Entry { reading, has_minus_sign } = entry
  if @times.has(reading.time) {
    @shared_time_count += 1
    return
  }

  @times.add(reading.time)
  if not has_minus_sign { @calendar.follow(reading.time) }
  @readings.push(reading)
}
