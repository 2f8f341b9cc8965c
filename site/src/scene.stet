// The picture of the sky. It's a stack of canvases, so that each is repainted only when it changes.
import browser
import extra/gestures
import ./picture/balloons
import ./picture/brush { Pen }
import ./picture/camera { Pixel }
import ./picture/ground
import ./picture/real_flight
import ./picture/sheets { sheets_of }
import ./picture/winds
import ./release
import ./rules/path { point_of }
import ./survey
import ./viewpoint

// An arrow key turns the view as a drag of this many pixels would.
const key_step = 25.0

live stack = sheets_of(survey.measured, chosen: survey.chosen)
  .map(sheet => sheet.reaching(release.whole_climb))

pub view Scene() {
  var pointers = gestures.Pointers()

  task paint_ground {
    restart on viewpoint.eye, survey.log, release.earlier

    await next_draw()
    pen = pen_for(document.element("canvas#ground")) else return
    ground.paint(pen, viewpoint.eye)
    ground.paint_ceiling(pen, viewpoint.eye, survey.measured.ceiling)
    balloons.paint_marks(pen, viewpoint.eye, release.earlier)
    real_flight.paint_shadow(pen, viewpoint.eye, survey.log.pairs)
  }

  task paint_winds {
    restart on viewpoint.eye, @stack, survey.chosen, release.seconds

    await next_draw()
    pen = pen_for(document.element("canvas#winds")) else return
    winds.paint(pen, viewpoint.eye, @stack, survey.chosen, release.seconds)
  }

  task paint_flock {
    restart on viewpoint.eye, release.flying, release.time

    await next_draw()
    pen = pen_for(document.element("canvas#flock")) else return
    balloons.paint(pen, viewpoint.eye, release.flying, release.time)
  }

  task paint_flight {
    restart on viewpoint.eye, survey.log, survey.unlogged_fall, release.flying, release.earlier

    await next_draw()
    pen = pen_for(document.element("canvas#flight")) else return
    real_flight.paint(pen, viewpoint.eye, survey.log.pairs)
    if survey.unlogged_fall is some(fall) {
      real_flight.paint_unlogged_fall(pen, viewpoint.eye, fall)
    }

    busy = busy_pixels()
    ground.paint_labels(pen, viewpoint.eye, busy)
    typical = release.flying.typical.landing()
    balloons.paint_search_circle(pen, viewpoint.eye, typical, release.search_circle)
    balloons.label_marks(pen, viewpoint.eye, release.earlier, busy)
  }

  <div
    class="scene"
    role="application"
    tabindex="0"
    aria-label="The sheets of wind and the flock. The arrow keys turn the view."
    on.mount={ResizeObserver(_ => viewpoint.resize(brush.size_of(element))).observe(element)}
    on.pointerdown={if event.button == 0 { @pointers.press(event) }}
    on.pointermove={if @pointers.move(event) is some(drag) { viewpoint.turn(drag.dx, drag.dy) }}
    on.pointerup={@pointers.lift(event)}
    on.pointercancel={@pointers.cancel(event)}
    on.keydown.left.prevent={viewpoint.turn(-key_step, 0.0)}
    on.keydown.right.prevent={viewpoint.turn(key_step, 0.0)}
    on.keydown.up.prevent={viewpoint.turn(0.0, -key_step)}
    on.keydown.down.prevent={viewpoint.turn(0.0, key_step)}
  >
    <canvas id="ground"></canvas>
    <canvas id="winds"></canvas>
    <canvas id="flock"></canvas>
    <canvas id="flight"></canvas>
  </div>
}

// What no label should hide.
fn busy_pixels() -> List<Pixel> {
  specks = release.flying.landings() + release.earlier.flat_map(mark => mark.specks)
  track = survey.log.pairs.map(pair => point_of(pair.to)) + (survey.unlogged_fall else [])
  (specks + release.search_circle + track).map(point => viewpoint.eye.see(point))
}

fn pen_for(canvas: HTMLCanvasElement) -> Pen? { brush.fresh_pen(canvas, viewpoint.eye.size) }
