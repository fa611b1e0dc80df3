// Giving several chapters their dates at once.
import calls { CallError }
import editing { Draft }
import locale
import extra/data_table
import widgets/dialog
import widgets/toasts
import ../../src/plans { Plan }
import ../../src/previews { PreviewRow }
import ../../src/reservations { Reservation }
import ./cells { ReadyWeek, drawn_column }
import ./layout { DialogButtons }
import ./need_forms { DateFields }
import ./switch_form { SwitchDialog }
import ./words

pub view WeeksField(...select) {
  <div>
    <label>
      "Weeks between chapters"
      <select ...>
        for count in 0..=8 { <option value="{count}">"{count}"</option> }
      </select>
    </label>
  </div>
}

// What saving would give, or why it would be refused.
pub view PlanPreview(rows: List<PreviewRow>?, failure: CallError?) {
  live columns = [
    drawn_column("planned", "Chapter"),
    drawn_column("planned-date", "Needed by"),
    drawn_column("planned-monday", "Can wait until"),
    drawn_column("planned-ready", "Ready"),
  ]

  // Every chapter of a book fits on one page.
  var query = data_table.Query { page_size: 1_000 }

  // The old rows stay, dimmed, so that the buttons don't jump at each change.
  live kept = calls.keep_previous(rows)
  live table = data_table.table(
    @kept.value,
    it => "{it.number}",
    @columns,
    @query,
    is_loading: @kept.is_stale,
    on.query: @query = value,
  )

  <p class="plan-summary" role="status" class.danger={failure is not none}>
    if failure is some(error) {
      {error.message}
    } else if rows is some(known) {
      {lateness(known.count(it => it.may_be_late))}
    } else {
      "Working out the weeks…"
    }
  </p>
  if failure is none {
    // It takes the focus so that the keys can scroll it, since it has no controls.
    <data_table.Table
      table={@table}
      label="What saving would give"
      class="plan-preview"
      tabindex="0"
    >
      view cell(it, field) {
        match field {
          "planned" => {
            "{it.number}. {it.title}"
            if it.old_title is some(title) {
              " " <small class="muted">"In place of “{title}”"</small>
            }
          }
          "planned-date" => if it.needed_by is some(day) { {locale.date(day)} }
          "planned-monday" => if it.can_wait_until is some(monday) { {locale.date(monday)} }
          else => {
            <ReadyWeek standing={it.standing}/>
            if it.may_be_late { " " <span class="badge danger">"May be late"</span> }
          }
        }
      }
    </data_table.Table>
  }
}

fn lateness(count: Int) -> Text {
  if count == 0 {
    "This is what saving would give."
  } else {
    "{words.chapters(count)} may be late."
  }
}

// `ticked` has the tickets of a teacher's requests. Any whose chapter is finished no longer counts.
pub fn chosen_among(mine: [Reservation], ticked: [Int]) -> List<Reservation> {
  mine.filter(it => it.standing.status is not :finished and ticked.has(it.withdrawal.ticket))
}

pub view PlanBar(
  mine: List<Reservation>,
  chosen: List<Reservation>,
  may_switch: Bool,
  edit ticked: List<Int>,
) {
  live unfinished = mine.filter(it => it.standing.status is not :finished)
  live book_id = chosen.first()?.name.book_id else @unfinished.first()?.name.book_id
  live in_book = @unfinished.filter(it => it.name.book_id == @book_id)
  live is_book_known = not chosen.is_empty() or @in_book.size == @unfinished.size
  var is_planning = false
  var is_switching = false

  if not @unfinished.is_empty() {
    <div class="card reserve">
      <div role="status">
        if chosen.first() is some(first) {
          <h2>"{words.chapters(chosen.size)} of {words.book_title(first.name)}"</h2>
        } else {
          <h2>
            "Tick chapters of one book to {if may_switch { "plan or switch" } else { "plan" }} them"
          </h2>
        }
      </div>
      <div class="row">
        if @is_book_known and chosen.size < @in_book.size {
          <button on.click={@ticked = @in_book.map(it => it.withdrawal.ticket)}>"Tick all"</button>
        }
        if not chosen.is_empty() { <button on.click={@ticked.clear()}>"Untick all"</button> }
        if may_switch {
          <button disabled={chosen.is_empty()} on.click={@is_switching = true}>
            "Switch book"
          </button>
        }
        <button class="primary" disabled={chosen.is_empty()} on.click={@is_planning = true}>
          "Plan dates"
        </button>
      </div>
    </div>
  }
  if @is_planning {
    <PlanDialog
      tickets={chosen.map(it => it.withdrawal.ticket)}
      on.close={
        @is_planning = false
        if value { @ticked.clear() }
      }
    />
  }
  if @is_switching {
    <SwitchDialog
      chosen={chosen}
      on.close={
        @is_switching = false
        if value { @ticked.clear() }
      }
    />
  }
}

// `on.close` says whether the plan was saved.
view PlanDialog(tickets: List<Int>, on.close: Bool) {
  // This keeps what was ticked when the dialog opened, or a withdrawal would shift the later dates.
  var planned = tickets
  var draft = Draft.of(Plan {})
  live preview = Server.plans.preview(@planned, @draft.value() else Plan {})

  <dialog.Dialog class="planning" aria-label="Plan chapters" on.close={on.close(false)}>
    <form
      edits={edit @draft}
      key="plan"
      on.submit={
        await Server.plans.save(@planned, form)
        toasts.show("You've planned {words.chapters(@planned.size)}.", kind: :success)
        on.close(true)
      }
    >
      <div class="form-body">
        <h2>"Plan {words.chapters(@planned.size)}"</h2>
        <p>"{words.spacing} A blank date leaves each chapter's own."</p>
        <DateFields needed_by={edit @draft.needed_by} can_wait_until={edit @draft.can_wait_until}>
          <WeeksField value={edit @draft.weeks_between}/>
        </DateFields>
        <PlanPreview rows={@preview} failure={@preview.failure}/>
      </div>
      <DialogButtons accept="Save plan" on.cancel={on.close(false)}/>
    </form>
  </dialog.Dialog>
}
