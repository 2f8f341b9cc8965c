// Where the scene is seen from, and how much of the sky is in view.
import ./picture/camera { Camera, Frame, Orbit, Pixel }
import ./release
import ./rules/path { Point, meters, point_of }
import ./survey

pub table Angle | title: Str | orbit: Orbit {
  tilted        | "Tilted"   | Orbit { facing: -8.0, tilt: 15.0 }
  side          | "Side"     | Orbit { facing: 0.0, tilt: 5.0 }
  map           | "Map"      | Orbit { facing: 0.0, tilt: 90.0 }
}

var size = Pixel {}
var orbit = Angle.tilted.orbit

var frame = frame_for_flights()

live wanted_frame = frame_for_flights()
pub live eye = Camera(@frame, @orbit, @size)

// The view glides to fit a new flock. A sky of another height has nothing in common with the last
// one, so then it cuts.
task follow_flights {
  restart on @wanted_frame

  (from, to) = (@frame, @wanted_frame)
  if from != to and (from.floor, from.ceiling) == (to.floor, to.ceiling) {
    await glide(part => @frame = from + (to - from) * part)
  }

  @frame = to
}

// Calls `show` at each frame with a number that eases up toward 1. Even the first is above 0, so
// that a glide that keeps being restarted, as by a slider, still gets somewhere.
fn glide(show: fn(F64)) {
  if release.prefers_stillness() { return }
  start = await Window.next_frame()
  var left = 0.96
  while left > 0.0 {
    show(1.0 - left * left * left)
    left = 0.96 - (await Window.next_frame() - start) / 600.0
  }
}

fn frame_for_flights() -> Frame {
  logged = survey.log.pairs.flat_map(pair => [pair.from, pair.to]).map(point_of)
  marked = release.earlier.flat_map(mark => mark.specks)
  flown = release.flying.balloons.flat_map(balloon => [balloon.burst(), balloon.landing()])
  typical = release.whole_climb + release.flying.typical.fall
  searched = release.search_circle + (survey.unlogged_fall else [])
  Frame.around(
    logged + marked + flown + typical + searched + [Point {}],
    meters(survey.measured.floor),
    meters(release.flying.ground),
    meters(survey.measured.ceiling),
  )
}

pub fn resize(to: Pixel) { @size = to }
pub fn is_at(angle: Angle) -> Bool { @orbit == angle.orbit }

pub action swing_to(angle: Angle) {
  restart if running

  from = @orbit
  await glide(part => @orbit = from + (angle.orbit - from) * part)
  @orbit = angle.orbit
}

pub fn turn(right: F64, down: F64) {
  swing_to.stop()
  @orbit = @orbit.dragged(right, down)
}
