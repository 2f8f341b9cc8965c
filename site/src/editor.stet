// The dialog in which someone pastes, opens or corrects a log.
import browser
import router
import uploads
import extra/code_view
import widgets/dialog
import ./rules/flight_log { FlightLog }
import ./rules/parsing/parser
import ./rules/parsing/problem { Problem }
import ./rules/words
import ./survey

// The page works on the whole log at each move of a slider, and has to fit it in the browser's
// storage. This is room for about a day of readings at one a second.
const largest_log = 3_000_000
const too_large_sentence = "That's over 3 MB. Keep fewer readings or columns."
const skipped_lines_shown = 3

type Verdict = accepted(FlightLog) | refused(Problem) | too_large

pub var is_open = false

// The text in the dialog's field. It outlasts the dialog, so that a stray click outside it loses
// nothing.
var draft = ""

// The draft before anyone typed in it or dropped a file on it. That text is held elsewhere too, so
// only a draft that differs from it could be lost.
var unedited_draft = ""
live has_edits = @draft != @unedited_draft

var file_trouble = ""
live verdict = judge(@draft)

// Using the draft would save over a log that's neither this tab's own nor the draft itself.
live would_replace_other_log = survey.is_other_log_saved and survey.saved_text != @draft

// Three things keep a log from being lost. This asks before a reload, `may_replace_draft` asks
// before edits are replaced, and the dialog warns while `would_replace_other_log` is true.
task guard_unsaved_work {
  run while @has_edits or survey.is_own_log_unsaved

  await router.ask_before_leaving("Your log isn't saved. Leave anyway?")
}

fn judge(text: Str) -> Verdict {
  if text.size > largest_log { return :too_large }
  log = parser.parse(text) catch problem { return :refused(problem) }
  :accepted(log)
}

pub fn open() {
  if not @has_edits { begin_with(survey.text_to_edit()) }
  @file_trouble = ""
  @is_open = true
}

fn begin_with(text: Text) {
  @draft = text
  @unedited_draft = text
}

fn may_replace_draft() -> Bool {
  not @has_edits or window.confirm("The dialog has readings that aren't saved. Replace them?")
}

pub action open_files(files: List<File>) {
  restart if running

  file = files.first() else return
  open()
  if Files.size(file) > largest_log {
    @file_trouble = too_large_sentence
  } else if await Files.read_text(file) is some(text) {
    if may_replace_draft() { @draft = text }
  } else {
    @file_trouble = "{Files.name(file)} isn't plain text. Save it as CSV in UTF-8."
  }
}

fn use_draft() {
  if @verdict is not :accepted(_) { return }
  survey.open_own(@draft)
  @unedited_draft = @draft
  close()
}

fn discard_edits() {
  @draft = @unedited_draft
  close()
}

// A file that's still being read mustn't become the draft afterward.
fn close() {
  open_files.stop()
  @is_open = false
}

pub view Editor() {
  // Escape or a click outside only hides the dialog, and keeps any edits.
  <dialog.Dialog class="editor" aria-label="Your log" on.close={@is_open = false}>
    <uploads.DropZone on.files={open_files(value)}>
      <form on.submit={use_draft()}>
        <h2>"Your log"</h2>
        <p class="muted">
          "Paste rows from a spreadsheet, or drop a CSV file. It needs columns headed time, height, "
          "east and north, in seconds and meters unless a heading says otherwise, as in “height (ft)”. "
          "It stays in this browser, in place of the last log that you used."
        </p>
        // Tab only leaves this field after Escape, so here Escape mustn't close the dialog.
        <code_view.CodeField
          aria-label="Readings"
          value={edit @draft}
          on.keydown.escape={event.prevent_default()}
        />
        <small class="muted">"To leave the field by keyboard, press Escape and then Tab."</small>
        <div id="verdict" role="status">
          if not @file_trouble.is_empty() { <p class="danger">{@file_trouble}</p> }
          match @verdict {
            :accepted(log) => <Summary log={log}/>
            :refused(problem) => <Refusal problem={problem}/>
            :too_large => <p class="danger">{too_large_sentence}</p>
          }
          if @would_replace_other_log {
            <p class="warning">
              "This will replace a different log that's saved in this browser. "
              <button
                type="button"
                class="link"
                on.click={if may_replace_draft() { begin_with(survey.saved_text) }}
              >
                "Show that one"
              </button>
            </p>
          }
        </div>
        <footer>
          <uploads.FileButton multiple={false} on.files={open_files(value)}>
            "Open a file"
          </uploads.FileButton>
          <button type="button" class="end" on.click={discard_edits()}>"Cancel"</button>
          <button class="primary" disabled={@verdict is not :accepted(_)}>"Use this log"</button>
        </footer>
      </form>
    </uploads.DropZone>
  </dialog.Dialog>
}

// The time and the height are here so that a wrong unit stands out.
view Summary(log: FlightLog) {
  lasted = log.pairs[log.pairs.size - 1].to.time - log.pairs[0].from.time
  highest = log.pairs.map(pair => pair.high()).max() else return

  <p>
    "{log.readings.size.with_noun("reading", "readings")}, in flight for {words.duration(lasted)}, up to {words.height(highest)}."
  </p>
  if log.headings is :missing { <NoHeadings/> }
  for skipped in log.skipped[..min(log.skipped.size, skipped_lines_shown)] {
    <p class="warning">"Line {skipped.line} is left out: {skipped.reason}."</p>
  }
  if log.skipped.size > skipped_lines_shown {
    <p class="warning">"In all, {log.skipped.size.with_commas()} lines are left out."</p>
  }
}

// A log may have no wind just because its columns were assumed wrongly.
view Refusal(problem: Problem) {
  <p class="danger">{problem.message()}</p>
  if problem is :no_pairs(_, :missing) { <NoHeadings/> }
}

view NoHeadings() {
  <p class="warning">
    "No headings were found, so the columns are taken as time, height, east and north, in seconds "
    "and meters."
  </p>
}
