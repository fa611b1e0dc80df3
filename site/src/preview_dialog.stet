// What the forms that reserve, plan and switch share.
import calls { CallError }
import locale
import extra/data_table
import widgets/dialog
import ../../src/previews { PreviewRow }
import ./cells { ReadyWeek, drawn_column }
import ./layout { DialogButtons }
import ./words

// A preview can be long, so `children` scroll, while the buttons stay in view.
pub view PreviewDialog(label: Str, accept: Str, on.cancel, children: view(), ...form) {
  <dialog.Dialog class="planning" aria-label={label} on.close={on.cancel()}>
    <form ...>
      <div class="form-body">children()</div>
      <DialogButtons accept={accept} on.cancel={on.cancel()}/>
    </form>
  </dialog.Dialog>
}

// What saving would give, or why it would be refused.
pub view Preview(rows: List<PreviewRow>?, failure: CallError?) {
  live columns = [
    drawn_column("planned", "Chapter"),
    drawn_column("planned-date", "Needed by"),
    drawn_column("planned-monday", "Can wait until"),
    drawn_column("planned-ready", "Ready"),
  ]

  var query = cells.all_on_one_page

  // The old rows stay, dimmed, so that the buttons don't jump at each change.
  live kept = calls.keep_previous(rows)
  live table = data_table.table(
    @kept.value,
    it => "{it.number}",
    @columns,
    @query,
    is_loading: @kept.is_stale,
    on.query: @query = value,
  )

  <p class="plan-summary" role="status" class.danger={failure is not none}>
    if failure is some(error) {
      {error.message}
    } else if rows is some(known) {
      {lateness(known.count(it => it.may_be_late))}
    } else {
      "Working out the weeks…"
    }
  </p>
  if failure is none {
    // It takes the focus so that the keys can scroll it, since it has no controls.
    <data_table.Table
      table={@table}
      label="What saving would give"
      class="plan-preview"
      tabindex="0"
    >
      view cell(it, field) {
        match field {
          "planned" => {
            "{it.number}. {it.title}"
            if it.old_title is some(title) {
              " " <small class="muted">"In place of “{title}”"</small>
            }
          }
          "planned-date" => if it.needed_by is some(day) { {locale.date(day)} }
          "planned-monday" => if it.can_wait_until is some(monday) { {locale.date(monday)} }
          else => {
            <ReadyWeek standing={it.standing}/>
            if it.may_be_late { " " <span class="badge danger">"May be late"</span> }
          }
        }
      }
    </data_table.Table>
  }
}

fn lateness(count: Int) -> Text {
  if count == 0 {
    "This is what saving would give."
  } else {
    "{words.chapters(count)} may be late."
  }
}
