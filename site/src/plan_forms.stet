// Giving several chapters their dates at once.
import calls { CallError }
import locale
import extra/data_table
import ../../src/plans { PlannedChapter, WeeksBetween }
import ./cells { ReadyWeek, drawn_column }
import ./words

pub view WeeksField(edit weeks: WeeksBetween) {
  <div>
    <label>
      "Weeks between chapters"
      <select name="weeks_between" value={edit @weeks}>
        for count in 0..=8 { <option value="{count}">"{count}"</option> }
      </select>
    </label>
  </div>
}

// What saving would give, or why it would be refused.
pub view PlanPreview(rows: List<PlannedChapter>?, failure: CallError?) {
  live columns = [
    drawn_column("planned", "Chapter"),
    drawn_column("planned-date", "Needed by"),
    drawn_column("planned-monday", "Can wait until"),
    drawn_column("planned-ready", "Ready"),
  ]

  // Every chapter of a book fits on one page.
  var query = data_table.Query { page_size: 1_000 }

  // The old rows stay, dimmed, so that the buttons don't jump at each change.
  live kept = calls.keep_previous(rows)
  live table = data_table.table(@kept.value, it => "{it.number}", @columns, @query, is_loading: @kept.is_stale, on.query: @query = value)

  <p class="plan-summary" role="status" class.danger={failure is not none}>
    if failure is some(error) {
      {error.message}
    } else if rows is some(known) {
      {lateness(known.count(it => it.may_be_late))}
    } else {
      "Working out the weeks…"
    }
  </p>
  if failure is none {
    <data_table.Table table={@table} label="What saving would give" class="plan-preview">
      view cell(it, field) {
        match field {
          "planned" => "{it.number}. {it.title}"
          "planned-date" => if it.needed_by is some(day) { {locale.date(day)} }
          "planned-monday" => if it.can_wait_until is some(monday) { {locale.date(monday)} }
          else => {
            <ReadyWeek standing={it.standing}/>
            if it.may_be_late { " " <span class="badge danger">"May be late"</span> }
          }
        }
      }
    </data_table.Table>
  }
}

fn lateness(count: Int) -> Text {
  if count == 0 { "None is at risk of being late." } else { "{words.chapters(count)} may be late." }
}
