// The flock that's in the air, and the clock that moves it and the ribbons.
import ./rules/flock { ClimbRate, Plan }
import ./survey

// However long a flight would really take, it's played in this many seconds.
const playing_time = 14.0

pub var plan = Plan { climb_rate: 35 }
pub var is_paused = false

// How much of the flight has been played, from 0 to 1, and how long the ribbons have streamed.
pub var progress = 0.0
pub var seconds = 0.0

pub live flying = flock.release(survey.measured, survey.log.launch(), @plan)
live duration = @flying.duration()

// The milliseconds since the first balloon left.
pub live time = (@progress * F64(@duration)).round().to_int_clamped()

task keep_time {
  run while not @is_paused

  var last_frame = await Window.next_frame()
  loop {
    now = await Window.next_frame()

    // A hidden tab gets no frames, so a long gap counts as a short one.
    passed = min(now - last_frame, 250.0) / 1000.0
    last_frame = now
    @seconds += passed
    @progress = min(@progress + passed / playing_time, 1.0)
  }
}

// Lets a fresh flock go.
pub fn again() {
  @plan.seed += 1
  @progress = 0.0
}

pub fn set_climb_rate(rate: ClimbRate) {
  again()
  @plan.climb_rate = rate
}

pub fn set_gusts(has_gusts: Bool) {
  again()
  @plan.has_gusts = has_gusts
}
