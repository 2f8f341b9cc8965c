// The log that's open, and the sky that it measured.
//
// A log's text is held in up to three places here, and in the dialog's draft (editor.stet):
// - `saved_text` is in the browser's storage, which all tabs share. Only it outlasts a reload.
// - `own_text` is this tab's log. It starts as the saved one, and is then the last that was used
//   here, whether or not that could be saved.
// - `open_text` is the one that's shown, which is `own_text` or a sample's.
import storage
import ./rules/flight_log { FlightLog }
import ./rules/lost_signal
import ./rules/parsing/parser
import ./rules/samples { Sample }
import ./rules/sky { Sky }
import ./rules/wind { Tolerance }

live saved = storage.slot("log", Text())

// Any tab may have saved this, and so may a version of the page that read logs differently. So it
// may not be one that can be opened.
pub live saved_text = @saved.value

// This is empty until the tab has a log of its own.
var own_text: Text = if can_be_opened(@saved.value) { @saved.value } else { "" }
pub live has_own_log = not @own_text.is_empty()

// A reload would lose this tab's log, since the save failed or another tab has saved over it.
pub live is_own_log_unsaved = @has_own_log and (@saved.has_failed or @own_text != @saved_text)

// What's saved isn't this tab's log. It came from another tab, or it couldn't be opened.
pub live is_other_log_saved = not @saved_text.is_empty() and @saved_text != @own_text

// This is none while the person's own log is open.
pub var sample: Sample? = if can_be_opened(@saved.value) { none } else { :corkscrew }
pub var tolerance: Tolerance = 60

// The height that's being pointed at, in millimeters.
pub var pointed_height: Int? = none

live open_text = if @sample is some(made_up) { made_up.csv() } else { @own_text }

pub live log: FlightLog = parser.parse(@open_text) catch _ {
  panic("it was checked when it was opened")
}

pub live measured = Sky(@log.pairs, @tolerance)

// If the signal was lost, this is the real balloon's way on to the ground.
pub live unlogged_fall = lost_signal.unlogged_fall(@log, @measured)

pub live chosen = if @pointed_height is some(height) {
  @measured.layer_at(max(height, @measured.floor))
} else {
  none
}

fn can_be_opened(written: Str) -> Bool {
  _ = parser.parse(written) catch _ { return false }
  true
}

// What the dialog starts with. Until someone has a log, the open sample shows what one looks like.
pub fn text_to_edit() -> Text {
  if @has_own_log { return @own_text }
  if @saved_text.is_empty() { @open_text } else { @saved_text }
}

pub fn open_own(written: Str) {
  @own_text = written
  @sample = none
  @saved.set(written)
}

pub fn open_sample(wanted: Sample?) { @sample = wanted }
pub fn set_tolerance(wanted: Tolerance) { @tolerance = wanted }
pub fn point_at(height: Int?) { @pointed_height = height }

pub fn step_layer(upward: Int) {
  next = if @chosen is some(at) { at + upward } else { 0 }
  @pointed_height = @measured.layers[next.clamp(0, @measured.layers.size - 1)].middle()
}
