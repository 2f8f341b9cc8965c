// The log that's open, and the sky that it measured.
import storage
import ./rules/flight_log { FlightLog }
import ./rules/lost_signal
import ./rules/parsing/parser
import ./rules/samples { Sample }
import ./rules/sky { Sky }
import ./rules/wind { Tolerance }

live saved = storage.slot("log", Text())

// Any tab may have saved this, and so may a version of the page that read logs differently.
pub live saved_text = @saved.value

// This is a copy of what's saved, so that a log can be used even if it couldn't be saved, and so
// that each tab can have its own. It's empty until there is one.
pub var own_text: Text = if can_be_opened(@saved.value) { @saved.value } else { "" }
pub live is_unsaved = not @own_text.is_empty() and (@saved.has_failed or @own_text != @saved_text)

// This is none while the person's own log is open.
pub var sample: Sample? = if can_be_opened(@saved.value) { none } else { :corkscrew }
pub var tolerance: Tolerance = 60

// The height that's being pointed at, in millimeters.
pub var pointed_height: Int? = none

pub live text = if @sample is some(made_up) { made_up.csv() } else { @own_text }

pub live log: FlightLog = parser.parse(@text) catch _ { panic("it was checked when it was opened") }

pub live measured = Sky(@log.pairs, @tolerance)

// If the signal was lost, this is the real balloon's way on to the ground.
pub live unlogged_fall = lost_signal.unlogged_fall(@log, @measured)

pub live chosen = if @pointed_height is some(height) {
  @measured.layer_at(max(height, @measured.floor))
} else {
  none
}

fn can_be_opened(written: Str) -> Bool {
  _ = parser.parse(written) catch _ { return false }
  true
}

pub fn open_own(written: Str) {
  @own_text = written
  @sample = none
  @saved.set(written)
}

pub fn open_sample(wanted: Sample?) { @sample = wanted }
pub fn set_tolerance(wanted: Tolerance) { @tolerance = wanted }
pub fn point_at(height: Int?) { @pointed_height = height }

pub fn step_layer(upward: Int) {
  next = if @chosen is some(at) { at + upward } else { 0 }
  @pointed_height = @measured.layers[next.clamp(0, @measured.layers.size - 1)].middle()
}
