// The transcriber's controls for a chapter in the line.
import calls { Seen }
import editing { Draft }
import widgets/dialog
import widgets/toasts
import ../../src/line { Place }
import ../../src/work { Setback }
import ./words

pub view StartButton(place: Place) {
  live name = words.short_name(place.name)
  live is_next = place.turn.waiting_ahead == 0

  // Starting one chapter changes the others' turns, so `calls.deciding_on` would stop her next
  // press.
  fn start() {
    // allow(unchecked-edit): she passes nobody until a question has given her this turn.
    seen = Seen.of(place.turn)
    is_sure = @is_next
      or await dialog.confirm(
        "Start {@name} out of turn?",
        detail: "It would pass {words.chapters(place.turn.waiting_ahead)} waiting ahead of it.",
        accept: "Start it anyway",
      )

    if is_sure { await Server.work.start(seen) }
  }

  <button
    class="small"
    class.primary={@is_next}
    aria-label="Start {@name}"
    on.click={await start()}
  >
    "Start"
  </button>
}

pub view WorkControls(place: Place, pages_done: work.PagesOrZero) {
  live id = place.turn.chapter_id
  live name = words.short_name(place.name)
  var draft = Draft.of(pages_done)

  fn finish() {
    if await dialog.confirm(
      "Is {@name} finished?",
      detail: "Each teacher who still wants it gets an email.",
      accept: "Mark finished",
    ) {
      message = "You've finished {@name}."
      await Server.work.finish(@id)
      toasts.show(message, kind: :success)
    }
  }

  fn put_back() {
    setback = Setback {
      chapter_id: @id,
      pages_lost: pages_done,
      leaves_line: place.teacher_count == 0,
    }

    detail = consequences(setback)
    if await dialog.confirm("Put back {@name}?", detail: detail, accept: "Put it back") {
      // allow(unchecked-edit): the question has just told her this.
      await Server.work.put_back(Seen.of(setback))
    }
  }

  <div class="work-controls row">
    <form
      class="row"
      edits={edit @draft}
      key={@id}
      on.submit={await Server.work.set_progress(@id, form)}
    >
      <label>
        "Pages done"
        <input aria-label="Pages done of {@name}" inputmode="numeric" value={edit @draft} required/>
      </label>
      <button aria-label="Save progress on {@name}">"Save progress"</button>
    </form>
    <button class="ghost small end" aria-label="Put back {@name}" on.click={await put_back()}>
      "Put back"
    </button>
    <button class="primary small" aria-label="Finish {@name}" on.click={await finish()}>
      "Finish"
    </button>
  </div>
}

fn consequences(setback: Setback) -> Text {
  place = if setback.leaves_line {
    "Nobody wants it any more, so it leaves the line."
  } else {
    "It goes back to the place that its requests give it."
  }

  if setback.pages_lost == 0 { return place }
  "{place} This clears the {words.pages(setback.pages_lost)} marked done."
}
