// The bar under the sky, which plays the flight and turns the view.
import icons { Icon }
import ./release
import ./rules/flock { flock_size }
import ./viewpoint { Angle }

pub view Toolbar() {
  <div class="toolbar">
    <button
      class="icon ghost"
      aria-label={if release.is_paused { "Play" } else { "Pause" }}
      on.click={release.toggle_pause()}
    >
      <Icon name={if release.is_paused { icons.play } else { icons.pause }}/>
    </button>
    <input
      type="range"
      aria-label="Progress of the flight"
      min="0"
      max="500"
      value={(release.progress * 500.0).round().to_int_clamped()}
      on.input={release.hold_at(F64(value) / 500.0)}
    />
    <span id="arrived">"{release.landed.with_commas()} of {flock_size.with_commas()} landed"</span>
    <div class="segmented" role="group" aria-label="View">
      for angle in Angle.all {
        <button
          class="small"
          aria-pressed={viewpoint.is_at(angle)}
          on.click={viewpoint.swing_to(angle)}
        >
          {angle.title}
        </button>
      }
    </div>
  </div>
}
