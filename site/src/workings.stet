// The part of the page below the sky: how it was worked out, and the numbers behind it.
import browser
import extra/data_table { column }
import widgets/tabs
import ./rules/air { doubling_height }
import ./rules/lost_signal { slowest_last_pair }
import ./rules/path { meters }
import ./rules/real_fall { fastest_fall, slowest_fall }
import ./rules/report
import ./rules/rests { furthest_wander, shortest_rest }
import ./rules/track { fastest_climb_m_per_s, fastest_mm_per_s, slowest_mm_per_s }
import ./rules/words
import ./survey

table Listing | title: Str {
  layers      | "Layers"
  pairs       | "Pairs of readings"
}

pub view Workings() {
  var listing = Listing.layers

  <section id="workings">
    <Method/>
    <div class="stack">
      <h2>"The numbers"</h2>
      <tabs.Tabs
        id="listings"
        aria-label="Tables"
        items={Listing.all}
        selected={@listing}
        on.select={@listing = value}
      >
        view label(each) { {each.title} }
      </tabs.Tabs>
      <tabs.Panel id="listings" class="stack">
        match @listing {
          :layers => <LayerTable/>
          :pairs => <PairTable/>
        }
      </tabs.Panel>
    </div>
  </section>
}

view Method() {
  <div class="stack">
    <h2>"How it's worked out"</h2>
    <p>
      <b>"Drift. "</b>
      "A balloon moves with the air, so two readings in a row measure the wind between them, going "
      "up or down. A pair is set aside if its height didn't change, or if it moved "
      "slower than {words.plain(meters(slowest_mm_per_s))} m/s "
      "or faster than {words.plain(meters(fastest_mm_per_s))} m/s. "
      "So are both pairs of a bad height, which is one that's reached at over {fastest_climb_m_per_s} m/s "
      "and left at over {fastest_climb_m_per_s} m/s the opposite way. "
      "Of readings with the same time, only the first is kept. "
      "If the tracker repeats a position while it's rising or falling, the repeats are left out."
    </p>
    <RestMethod/>
    <p>
      <b>"Layers. "</b>
      "Each usable pair starts as a thin layer. Neighbors then merge, the most alike first, until no "
      "two are within the tolerance. A turn counts as a difference, just as a change of speed does. "
      "A layer's color shows which way it blows. Heights aren't drawn to the same scale as the ground."
    </p>
    <p>
      <b>"The flock. "</b>
      "It leaves from the reading that's nearest to the launch site in the lowest tenth of the "
      "climb, or from the site itself if the log has no climb. "
      "Each balloon climbs up to a fifth faster or slower than you ask. With gusts on, it crosses "
      "each layer on the wind of one of that layer's pairs, and otherwise on their average."
    </p>
    <BurstMethod/>
    <FallMethod/>
  </div>
}

view RestMethod() {
  live reach = words.height(furthest_wander)
  live wait = words.duration(shortest_rest)

  <p>
    <b>"Rests. "</b>
    "A tracker on the ground measures no wind. Take the readings from any one to the first that's at "
    "least {@wait} later. If all are within {@reach} of where they began, in a straight line, their "
    "pairs are set aside as barely moving. That can lose up to {@reach} of the flight at each end, or "
    "a balloon that hangs still. A shorter wait, or a fix that wanders further, still counts as wind."
  </p>
}

view BurstMethod() {
  <p>
    <b>"The burst. "</b>
    "Every balloon bursts at the burst height, even partway through a layer, or at the highest "
    "reading if you leave that empty. It's measured as the log's heights are. It has to be above the "
    "launch, and no higher than the highest reading, since no wind is known beyond that. If you open "
    "a log that it doesn't fit, the flock bursts at that log's highest reading. It changes only the "
    "flock, and not the layers or the real balloon."
  </p>
}

view FallMethod() {
  <p>
    <b>"The fall. "</b>
    "Once it has burst, each balloon falls under an amber parachute to the height that it left "
    "from. The fall rate is its speed at height 0 and below. Higher up the air thins, and the "
    "speed doubles with every {words.tick(doubling_height)}. The typical balloon falls at just "
    "that rate, without gusts. The others fall up to a fifth faster or slower, whatever their "
    "climb was, and draw their gusts afresh. Each speck is a landing, and the blue circle is the "
    "smallest around the typical landing that holds nine in ten."
  </p>
  <p>
    <b>"The real fall. "</b>
    "It's timed from the last usable reading in the sky's highest tenth to the first later one in "
    "its lowest tenth, or else to the last of all. There's no rate if that last one is in the highest "
    "tenth, or if it would be under {words.plain(slowest_fall)} "
    "or over {words.plain(fastest_fall)} m/s. "
    "If there is one, and the log's last pair is usable, falls at {slowest_last_pair} m/s or more "
    "and ends above the ground, the signal is taken to have been lost. A dashed red line then goes "
    "on at that rate, without gusts, to a cross where the real balloon should land."
  </p>
  <p>
    <b>"Before you search. "</b>
    "The ground is taken as flat, and a landing on a hill can look like a lost signal. Another day "
    "has other winds, and the circle only shows the spread in this log's."
  </p>
}

view LayerTable() {
  live columns = [
    column("number", "Layer"),
    column("bottom", "From (m)"),
    column("top", "To (m)"),
    column("speed", "Wind (m/s)"),
    column("toward", "Toward"),
    column("pairs", "Pairs"),
  ]
  live rows = report.layer_rows(survey.measured)
  live table = data_table.table(@rows, row => "{row.number}", @columns, default_sort: "-number")

  <data_table.Table table={@table} label="The layers" cards={false} class="layers">
    view cell(row, field) {
      match field {
        "bottom" => "{words.whole_meters(row.bottom)}"
        "top" => "{words.whole_meters(row.top)}"
        "speed" => "{row.speed.to_fixed(1)}"
        else => "{@table.cell_text(row, field)}"
      }
    }
  </data_table.Table>
  <data_table.Footer table={@table}/>
  <div>
    <button on.click={Files.download(File([report.layers_csv(survey.measured)], "layers.csv"))}>
      "Download as CSV"
    </button>
  </div>
}

view PairTable() {
  live columns = [
    column("number", "Pair"),
    column("lines", "Lines", sortable: false),
    column("from", "From (m)"),
    column("to", "To (m)"),
    column("speed", "Wind (m/s)"),
    column("toward", "Toward"),
    column("layer", "Layer"),
    column("status", "Status", filter: true),
  ]
  live rows = report.pair_rows(survey.log.readings, survey.measured)
  live table = data_table.table(@rows, row => "{row.number}", @columns)

  <div><data_table.Filter table={@table} field="status"/></div>
  <data_table.Table table={@table} label="The pairs" cards={false}>
    view cell(row, field) {
      match field {
        "from" => "{words.whole_meters(row.from)}"
        "to" => "{words.whole_meters(row.to)}"
        "speed" => "{row.speed?.to_fixed(1) else ""}"
        else => "{@table.cell_text(row, field)}"
      }
    }
  </data_table.Table>
  <data_table.Footer table={@table}/>
}
