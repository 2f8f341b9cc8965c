// The panel beside the sky, where people choose a log, a tolerance, the two rates and a burst
// height.
import ./editor
import ./release
import ./rules/burst { Problem }
import ./rules/flock { flock_size }
import ./rules/samples { Sample }
import ./rules/timeline
import ./rules/words
import ./survey

pub view Controls() {
  <div class="controls">
    <FlockControls/>
    <LayerControls/>
    <LogControls/>
  </div>
}

view FlockControls() {
  <section>
    <ClimbSlider/>
    <FallSlider/>
    <BurstField/>
    <Outcome/>
    if survey.unlogged_fall is some([.., landing]) {
      <p id="real-landing">
        "The signal seems to have been lost on the way down. The real balloon should land "
        <b>{words.east_and_north(landing)}</b>
      </p>
    }
    <div class="row">
      <button class="primary" on.click={release.play_again()}>
        "Release {flock_size.with_commas()} more"
      </button>
      <label class="end">
        <input
          type="checkbox"
          role="switch"
          checked={release.plan.has_gusts}
          on.change={release.set_gusts(checked)}
        />
        "Gusts"
      </label>
    </div>
    <Marks/>
  </section>
}

view ClimbSlider() {
  live rate = release.plan.climb_rate

  <div class="slider">
    <label for="climb-rate">"Climb rate"</label>
    <b>{words.tenths(@rate)}</b>
    <input
      id="climb-rate"
      type="range"
      min="10"
      max="100"
      aria-valuetext={words.tenths(@rate)}
      value={@rate}
      on.input={release.set_climb_rate(value)}
    />
    if survey.log.climb_rate() is some(real) {
      <small>"The real balloon, in red, climbed at {real.to_fixed(1)} m/s."</small>
    }
  </div>
}

view FallSlider() {
  live rate = release.plan.fall_rate

  <div class="slider">
    <label for="fall-rate">"Fall rate"</label>
    <b>{words.tenths(@rate)}</b>
    <input
      id="fall-rate"
      type="range"
      min="20"
      max="150"
      aria-valuetext={words.tenths(@rate)}
      value={@rate}
      on.input={release.set_fall_rate(value)}
    />
    if survey.log.fall_rate() is some(real) {
      <small>"The real balloon's fall rate was {real.to_fixed(1)} m/s."</small>
    }
  </div>
}

view BurstField() {
  <div class="burst">
    <label for="burst-height">"Burst height"</label>
    <div class="input">
      <input
        id="burst-height"
        inputmode="numeric"
        autocomplete="off"
        aria-describedby="burst-note"
        aria-invalid={release.burst_verdict is :refused(_)}
        value={release.burst_entry}
        on.change={release.enter_burst_height(value)}
      />
      <span>"m"</span>
    </div>
    <small id="burst-note" role="status">
      if release.burst_verdict is :refused(problem) {
        <span class="danger">"{reason_for(problem)} The flock bursts at {burst_in_use()}."</span>
      } else {
        "In whole meters, measured as the log's heights are. Empty means the highest reading."
      }
    </small>
  </div>
}

fn reason_for(problem: Problem) -> Text {
  // This is rounded down, or it could be the very height that was refused.
  highest = survey.measured.ceiling.floor_div(1000) * 1000
  match problem {
    :not_whole_meters => "Write whole meters, as in 18000 or 18,000."
    :too_low => "It must be above the launch, at {words.height(release.flying.ground)}."
    :too_high => "No wind is known above {words.height(highest)}."
  }
}

fn burst_in_use() -> Text {
  top = release.flying.top
  if top == survey.measured.ceiling { "the highest reading" } else { words.height(top) }
}

// This always takes the same room, or the slider below would jump as it was being dragged.
view Marks() {
  live rates = release.earlier.map(mark => words.rates(mark.climb_rate, mark.fall_rate))

  <small id="marks">
    if @rates.is_empty() {
      "Try another rate to compare where they land."
    } else {
      "Earlier flocks: {@rates.join("; ")}. "
      <button class="link" on.click={release.wipe_marks()}>"Wipe"</button>
    }
  </small>
}

view Outcome() {
  live typical = release.flying.typical

  <dl class="outcome">
    <dt>"A typical balloon bursts"</dt>
    <dd>{words.place(@typical.burst())}</dd>
    <dt>"after climbing for"</dt>
    <dd>{words.duration(timeline.climb_time(release.flying, @typical))}</dd>
    <dt>"It lands"</dt>
    <dd>{words.east_and_north(@typical.landing())}</dd>
    <dt>"after flying for"</dt>
    <dd>{words.duration(timeline.flight_time(release.flying, @typical))}</dd>
    <dt>"Nine in ten land within"</dt>
    <dd>{words.distance(release.search_radius)}</dd>
  </dl>
}

view LayerControls() {
  <section>
    <div class="slider">
      <label for="tolerance">"Tolerance"</label>
      <b>{words.tenths(survey.tolerance)}</b>
      <input
        id="tolerance"
        type="range"
        min="0"
        max="200"
        aria-valuetext={words.tenths(survey.tolerance)}
        value={survey.tolerance}
        on.input={survey.set_tolerance(value)}
      />
      <small>
        "Neighbors merge when their winds differ by no more than this, which leaves "
        <strong id="layer-count">{survey.measured.layers.size.with_noun("layer", "layers")}</strong>
        "."
      </small>
    </div>
  </section>
}

view LogControls() {
  <section>
    <label for="flight-log">"Flight log"</label>
    <div class="log-choice">
      <select id="flight-log" value={survey.sample} on.change={survey.open_sample(value)}>
        if survey.has_own_log { <option value="">"Your log"</option> }
        <optgroup label="Made-up examples">
          for sample in Sample.all { <option value={sample.name}>{sample.title}</option> }
        </optgroup>
      </select>
      <button on.click={editor.open()}>
        if survey.has_own_log { "Edit your log" } else { "Use your own" }
      </button>
    </div>
    <small id="usable">
      "{survey.log.pairs.size.with_commas()} of {(survey.log.readings.size - 1).with_commas()} "
      "pairs of readings are usable. "
      if survey.log.shared_time_count > 0 {
        "{survey.log.shared_time_count.with_noun("reading was", "readings were")} "
        "left out for sharing a time. "
      }
      if survey.log.stuck_count > 0 {
        "{survey.log.stuck_count.with_noun("repeated position was", "repeated positions were")} "
        "left out. "
      }
      if survey.log.skipped.size > 0 {
        "{survey.log.skipped.size.with_noun("line", "lines")} couldn't be read. "
      }
      <a href="#workings">"See the numbers"</a>
    </small>
  </section>
}
