// Where a teacher reserves the chapters that they've ticked.
import editing { Draft }
import locale
import widgets/toasts
import ../../src/books { BookPage }
import ../../src/needs { NeedDetails }
import ../../src/plans { Plan, WeeksBetween }
import ../../src/requests
import ./need_forms { NeedFields, WeeksField }
import ./preview_dialog { Preview, PreviewDialog }
import ./tick_bar { TickBar }
import ./words

pub view ReserveBar(page: BookPage, edit ticked: List<Text>) {
  live available = page.chapters.filter(row => not row.is_mine).map(row => row.chapter)
  live chosen = @available.filter(chapter => @ticked.has(chapter.id))
  live chosen_ids = @chosen.map(chapter => chapter.id)
  var is_reserving = false

  <TickBar
    offers_tick_all={@chosen.size < @available.size}
    offers_untick_all={not @chosen.is_empty() and @chosen.size == @available.size}
    on.tick_all={@ticked = @available.map(chapter => chapter.id)}
    on.untick_all={@ticked.clear()}
  >
    view summary() {
      if @available.is_empty() {
        <h2>"You've reserved every chapter"</h2>
      } else if @chosen.is_empty() {
        <h2>"Tick the chapters that you need"</h2>
        <p class="muted">"If another teacher has asked for one, you share their place."</p>
      } else {
        <h2>{words.book_size(@chosen.size, @chosen.sum(it => Int(it.details.pages)))}</h2>
        <ForecastLine book_id={page.book.id} chapter_ids={@chosen_ids}/>
      }
    }
    <button class="primary" disabled={@chosen.is_empty()} on.click={@is_reserving = true}>
      "Reserve"
    </button>
  </TickBar>
  if @is_reserving {
    <ReserveDialog
      book_id={page.book.id}
      chapter_ids={@chosen_ids}
      on.close={
        @is_reserving = false
        if value { @ticked.clear() }
      }
    />
  }
}

view ForecastLine(book_id: Text, chapter_ids: List<Text>) {
  live forecast = Server.requests.forecast(book_id, chapter_ids)

  <p class="muted">
    match @forecast {
      none => "Working out the week…"
      some(:already_finished) => "Already finished, so there's no wait."
      some(:ready_in(none)) => "There's no date yet, but reserving now holds your place."
      some(
        :ready_in(some(monday))
      ) => "Reserve now, and expect it all by the week of {locale.date(monday)}."
    }
  </p>
}

// `on.close` says whether the chapters were reserved.
view ReserveDialog(book_id: Text, chapter_ids: List<Text>, on.close: Bool) {
  // This keeps what was ticked when the dialog opened, though the rows behind it may change.
  var wanted = chapter_ids
  var draft = Draft<NeedDetails>.blank()
  var weeks: WeeksBetween = 0
  live plan = Plan {
    needed_by: @draft.needed_by.value(),
    can_wait_until: @draft.can_wait_until.value(),
    weeks_between: @weeks,
  }

  live preview = Server.requests.preview(book_id, @wanted, @plan)

  <PreviewDialog
    label="Reserve chapters"
    accept="Reserve {words.chapters(@wanted.size)}"
    on.cancel={on.close(false)}
    edits={edit @draft}
    key={book_id}
    on.submit={
      await Server.requests.reserve(book_id, @wanted, form)
      toasts.show("You've reserved {words.chapters(@wanted.size)}.", kind: :success)
      on.close(true)
    }
  >
    <h2>"Anything to add?"</h2>
    if @wanted.size > 1 { <p>{words.spacing}</p> }
    <NeedFields need={edit @draft}>
      if @wanted.size > 1 { <WeeksField name="weeks_between" value={edit @weeks}/> }
    </NeedFields>
    <Preview rows={@preview} failure={@preview.failure}/>
  </PreviewDialog>
}
