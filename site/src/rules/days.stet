// Works out which day a clock time with no date is on. All times are in milliseconds.
import ./track { Milliseconds }

const hour = 3_600_000
const day = 24 * hour

// Around the other side of the clock, a time could as well be on one day as on the next.
const shortest_leap = 11 * hour

data Leap { from: Milliseconds, to: Milliseconds }

fn Leap.is_undone_by(self, time: Int) -> Bool { @from < time <= @from + hour }

// `leap` is kept for an hour, in case the clock was only wrong for a while.
pub type Days { last: Milliseconds? = none, leap: Leap? = none }

pub fn Days.new() -> Days { Days {} }

// A flight can pass midnight, so this takes the day that puts a time nearest to the line before.
pub fn Days.place(self, on_clock: Int) -> Int {
  if on_clock >= day { return on_clock }
  if @leap is some(leap) and leap.is_undone_by(nearest(on_clock, leap.from)) {
    return nearest(on_clock, leap.from)
  }

  nearest(on_clock, @last else on_clock)
}

pub fn Days.follow(edit self, time: Milliseconds) {
  if @leap is some(leap) and leap.is_undone_by(time) {
    @leap = none
  } else if @last is some(last) and (time - last).abs() > shortest_leap {
    @leap = Leap { from: last, to: time }
  } else if @leap is some(leap) and (time - leap.to).abs() > hour {
    @leap = none
  }

  @last = time
}

fn nearest(on_clock: Int, to: Int) -> Int {
  on_clock + (to - on_clock + day / 2).floor_div(day) * day
}
