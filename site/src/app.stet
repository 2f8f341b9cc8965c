// Layers of the Sky: a balloon's log as sheets of wind, and a flock to release through them.
import ./rules/samples { Sample }
import ./scene { Scene }
import ./survey

view Page() {
  <main class="light">
    <div class="observatory">
      <header>
        <h1>"Layers of the Sky"</h1>
        <p>"One balloon measured the wind. See where a thousand more would have gone."</p>
      </header>
      <div class="stage">
        <Scene/>
      </div>
      <div class="controls">
        <section>
          <label>
            "Flight log"
            <select value={survey.sample} on.change={survey.open_sample(value)}>
              for sample in Sample.all { <option value={sample.name}>{sample.title}</option> }
            </select>
          </label>
        </section>
      </div>
    </div>
  </main>
}
