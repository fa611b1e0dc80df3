// What the tables and the line share, to show a chapter and where it stands.
import locale
import extra/data_table
import ../../src/chapter_names { ChapterName }
import ../../src/needs { NeedDetails }
import ../../src/schedule { Standing }
import ./words

// A column whose cells the screen draws itself. Its name is also their class.
pub fn drawn_column(name: Literal, label: Str) -> data_table.Column {
  data_table.column(name, label, cell_class: "{name}", has_data: false)
}

// The largest page that a table can have, so that all its rows are on one. A screen reader can then
// go through them from end to end, and a row that moves keeps its open dialog. `is_paged: false`
// won't do, since it only draws the rows that are in view.
pub const all_on_one_page = data_table.Query { page_size: Int(u32.max_value()) }

pub view StandingBadge(standing: Standing) {
  match standing.status {
    :unreserved => <span class="muted">"Not in line"</span>
    :waiting => "Place {standing.position else 0}"
    :started => <span class="badge warning">"In progress"</span>
    :finished => <span class="badge success">"Finished"</span>
  }
}

pub view LeftBadge() { <span class="badge">"Has left"</span> }

// A chapter and its book, in a table.
pub view ChapterCell(name: ChapterName) {
  <strong>{words.chapter_title(name)}</strong>
  <small class="muted"><BookLink name={name}/></small>
}

pub view BookLink(name: ChapterName) {
  <a class="book-link" href="/books/{name.book_id}">{words.book_title(name)}</a>
}

pub view ReadyWeek(standing: Standing) {
  match standing.status {
    :unreserved => {}
    :waiting | :started => "{words.week(standing.ready_week)}"
    :finished => "Now"
  }
}

pub view NeedCell(need: NeedDetails, may_be_late: Bool = false) {
  if need.needed_by is some(day) { <time datetime="{day}">{locale.date(day)}</time> }
  if may_be_late { " " <span class="badge danger">"May be late"</span> }
  if not need.note.is_blank() { <small class="muted">{need.note}</small> }
}
