// The log that's open, and the sky that it measured.
import ./rules/flight_log { FlightLog }
import ./rules/samples { Sample }
import ./rules/sky { Sky }
import ./rules/wind { Tolerance }

pub var sample = Sample.corkscrew
pub var tolerance: Tolerance = 60

// The height that's being pointed at, in millimeters.
pub var pointed_height: Int? = none

pub live log: FlightLog = flight_log.parse(@sample.text()) catch _ {
  panic("the samples are tested")
}

pub live measured = Sky(@log.pairs, @tolerance)

pub live chosen = if @pointed_height is some(height) {
  @measured.layer_at(max(height, @measured.floor))
} else {
  none
}

pub fn open_sample(chosen: Sample) { @sample = chosen }
pub fn set_tolerance(chosen: Tolerance) { @tolerance = chosen }
pub fn point_at(height: Int?) { @pointed_height = height }

pub fn step_layer(upward: Int) {
  next = if @chosen is some(at) { at + upward } else { 0 }
  @pointed_height = @measured.layers[next.clamp(0, @measured.layers.size - 1)].middle()
}
