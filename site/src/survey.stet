// The log that's open, and the sky that it measured.
import ./rules/flight_log { FlightLog }
import ./rules/samples { Sample }
import ./rules/sky { Sky }
import ./rules/wind { Tolerance }

pub var sample = Sample.corkscrew
pub var tolerance: Tolerance = 60

pub live log: FlightLog = flight_log.parse(@sample.text()) catch _ {
  panic("the samples are tested")
}

pub live measured = Sky(@log.pairs, @tolerance)

pub fn open_sample(chosen: Sample) { @sample = chosen }
pub fn set_tolerance(chosen: Tolerance) { @tolerance = chosen }
