// The chart of the layers, and the card that describes the one that's pointed at.
import browser
import ./picture/brush
import ./picture/camera { Pixel }
import ./picture/chart { Chart }
import ./rules/words
import ./survey

pub view Profile() {
  var size = Pixel {}

  live plot = Chart(survey.measured, @size)

  task paint {
    restart on @plot, survey.measured

    await next_draw()
    pen = brush.fresh_pen(document.element("canvas#profile"), @size) else return
    @plot.paint(pen, survey.measured)
  }

  <figure>
    <figcaption>
      <b>"Wind by height"</b><small>"in m/s, with a dot for each pair of readings"</small>
    </figcaption>
    <div
      class="chart"
      role="application"
      tabindex="0"
      aria-label="The layers. The up and down keys step through them."
      on.mount={ResizeObserver(_ => @size = brush.size_of(element)).observe(element)}
      on.pointermove={survey.point_at(@plot.height_at(event.y))}
      on.pointerdown={survey.point_at(@plot.height_at(event.y))}
      on.pointerleave={if not event.touch { survey.point_at(none) }}
      on.pointercancel={survey.point_at(none)}
      on.blur={survey.point_at(none)}
      on.keydown.up.prevent={survey.step_layer(1)}
      on.keydown.down.prevent={survey.step_layer(-1)}
    >
      <canvas id="profile"></canvas>
      // This isn't painted, since a long log has too many dots to repaint at each move.
      if survey.chosen is some(at) {
        band = survey.measured.layers[at]
        (top, bottom) = (@plot.y(band.top), @plot.y(band.bottom))
        <div class="highlight" style.top="{top}px" style.height="{bottom - top}px"></div>
      }
    </div>
  </figure>
}

pub view LayerCard() {
  <div id="layer-card" role="status">
    if survey.chosen is some(at) {
      band = survey.measured.layers[at]
      <b>"Layer {at + 1}: {words.heights(band.bottom, band.top)}"</b>
      <p>
        "{words.speed(band.wind)} toward {words.heading(band.wind)}, "
        "from {band.pairs().size.with_noun("pair", "pairs")}"
      </p>
    } else if survey.pointed_height is not none {
      <b>"Above {words.height(survey.measured.ceiling)}"</b>
      <p>"No usable reading is higher, so no wind is known."</p>
    } else {
      <p>"Drag to turn the sky. Point at the chart to pick out a layer."</p>
    }
  </div>
}
