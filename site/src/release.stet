// The flock that's in the air, and the clock that moves it and the ribbons.
import ./rules/flock { ClimbRate, Plan }
import ./survey

// However long a flight would really take, it's played in this many seconds.
const playing_time = 14.0

pub var plan = Plan { climb_rate: 35 }
pub var is_paused = prefers_stillness()

// How much of the flight has been played, from 0 to 1, and how long the ribbons have streamed.
pub var progress = if prefers_stillness() { 1.0 } else { 0.0 }
pub var seconds = 0.0

pub live flying = flock.release(survey.measured, survey.log.launch(), @plan)
live duration = @flying.duration()

// The milliseconds since the first balloon left.
pub live time = (@progress * F64(@duration)).round().to_int_clamped()

task keep_time {
  run while not @is_paused

  var last_frame = await Window.next_frame()
  loop {
    now = await Window.next_frame()

    // A hidden tab gets no frames, so a long gap counts as a short one.
    passed = min(now - last_frame, 250.0) / 1000.0
    last_frame = now
    @seconds += passed
    @progress = min(@progress + passed / playing_time, 1.0)
  }
}

pub fn prefers_stillness() -> Bool { Window.matches_media("(prefers-reduced-motion: reduce)") }

pub fn toggle_pause() { @is_paused = not @is_paused }

pub fn hold_at(part: F64) {
  @is_paused = true
  @progress = part
}

// Lets a fresh flock go. While the clock is paused it would never leave, so it's shown at its end.
pub fn again() {
  @plan.seed += 1
  @progress = if @is_paused { 1.0 } else { 0.0 }
}

pub fn play_again() {
  @is_paused = false
  again()
}

pub fn set_climb_rate(rate: ClimbRate) {
  again()
  @plan.climb_rate = rate
}

pub fn set_gusts(has_gusts: Bool) {
  again()
  @plan.has_gusts = has_gusts
}
