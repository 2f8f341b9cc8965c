// The flock that's in the air, and the clock that moves it and the ribbons.
import ./picture/brush
import ./rules/burst
import ./rules/flock { ClimbRate, FallRate, Plan }
import ./rules/marks { Mark }
import ./rules/search
import ./rules/timeline
import ./survey

// However long a flight would really take, it's played in this many seconds.
const playing_time = 14.0

pub var plan = Plan { climb_rate: 35 }
pub var earlier = List<Mark>()
pub var is_paused = prefers_stillness()

// What was last entered as the burst height. The plan has the last entry that could be used.
pub var burst_entry = ""

// How much of the flight has been played, from 0 to 1, and how long the ribbons have streamed.
pub var progress = if prefers_stillness() { 1.0 } else { 0.0 }
pub var seconds = 0.0

live launch = survey.log.launch()
pub live burst_verdict = burst.judge(@burst_entry, @launch.height, survey.measured.ceiling)
pub live flying = flock.release(survey.measured, @launch, @plan)
pub live search_radius = search.radius_for(@flying)
pub live search_circle = brush.circle.map(step => @flying.typical.landing() + step * @search_radius)
live duration = timeline.duration(@flying)

// The sheets are stretched to this, and not to the flock's path, so no burst height moves them.
pub live whole_climb = flock.whole_climb(survey.measured, @launch, @plan.climb_rate)

// The milliseconds since the first balloon left.
pub live time = (@progress * F64(@duration)).round().to_int_clamped()
pub live landed = timeline.landed_by(@flying, @time)

task keep_time {
  run while not @is_paused

  var last_frame = await Window.next_frame()
  loop {
    now = await Window.next_frame()

    // A hidden tab gets no frames, so a long gap counts as a short one.
    passed = min(now - last_frame, 250.0) / 1000.0
    last_frame = now
    @seconds += passed
    @progress = min(@progress + passed / playing_time, 1.0)
  }
}

task start_over {
  restart on survey.log

  // A height that was refused for the last log may fit this one.
  use_burst_entry()
  rewind()
}

// A mark is only true of the sky that made it.
task drop_stale_marks {
  restart on survey.log, survey.tolerance

  wipe_marks()
}

pub fn wipe_marks() { @earlier = [] }

pub fn prefers_stillness() -> Bool { Window.matches_media("(prefers-reduced-motion: reduce)") }

pub fn toggle_pause() {
  @is_paused = not @is_paused
  if @progress == 1.0 { rewind() }
}

pub fn hold_at(part: F64) {
  @is_paused = true
  @progress = part
}

// While the clock is paused a flock would never leave, so it's shown at its end.
fn rewind() {
  @progress = if @is_paused { 1.0 } else { 0.0 }
}

// Lets a fresh flock go.
fn again() {
  @plan.seed += 1
  rewind()
}

pub fn play_again() {
  @is_paused = false
  again()
}

fn leave_mark() {
  if @landed == 0 { return }
  mark = Mark {
    climb_rate: @plan.climb_rate,
    fall_rate: @plan.fall_rate,
    center: @flying.typical.landing(),
    specks: @flying.landings(),
  }

  marks.add(edit @earlier, mark)
}

pub fn set_climb_rate(rate: ClimbRate) {
  leave_mark()
  again()
  @plan.climb_rate = rate
}

pub fn set_fall_rate(rate: FallRate) {
  leave_mark()
  again()
  @plan.fall_rate = rate
}

pub fn enter_burst_height(entry: Str) {
  @burst_entry = entry
  use_burst_entry()
}

// A mark doesn't give its burst height, so it can't be compared with a flock that has another.
fn use_burst_entry() {
  :usable(height) = @burst_verdict else return
  if height == @plan.burst_height { return }
  wipe_marks()
  again()
  @plan.burst_height = height
}

pub fn set_gusts(has_gusts: Bool) {
  again()
  @plan.has_gusts = has_gusts
}
