// Where the scene is seen from, and how much of the sky is in view.
import ./picture/camera { Camera, Frame, Orbit, Pixel }
import ./rules/path { Point, meters, point_of }
import ./survey

var size = Pixel {}
var orbit = Orbit { facing: -8.0, tilt: 15.0 }

live frame = frame_for_flights()
pub live eye = Camera(@frame, @orbit, @size)

fn frame_for_flights() -> Frame {
  points = survey.log.pairs.flat_map(pair => [pair.from, pair.to]).map(point_of) + [Point {}]
  Frame.around(points, meters(survey.measured.floor), meters(survey.measured.ceiling))
}

pub fn resize(to: Pixel) { @size = to }
