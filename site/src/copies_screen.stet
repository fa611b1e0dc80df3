// The copies that the transcriber has to send, and those that she has sent.
import locale
import extra/data_table
import ../../src/copies { OwedCopy }
import ./cells { ChapterCell, LeftBadge, NeedCell, drawn_column }
import ./copy_rows
import ./layout { Shell }
import ./words

view CopiesScreen() at "/copies" in Shell {
  live owed = await Server.copies.list()

  <title>"Copies"</title>
  <header>
    <hgroup>
      <h1>"Copies"</h1>
      <p>"A chapter is transcribed once, and each teacher who reserved it gets a copy."</p>
    </hgroup>
  </header>
  if @owed.is_empty() {
    <p class="empty">"Copies appear here as you finish chapters."</p>
  } else {
    <CopyTable owed={@owed}/>
  }
}

view CopyTable(owed: List<OwedCopy>) {
  live teachers = copy_rows.teacher_options(owed)
  live columns = [
    data_table.column("chapter_order", "Chapter", cell_class: "chapter", also_shows: ["shown"]),
    data_table.column("owed.teacher", "Teacher", options: @teachers, cell_class: "teacher"),
    drawn_column("needed", "Needed by"),
    data_table.column("owed.sent_at", "Sent", cell_class: "sent", searchable: false),
    data_table.actions_column("Mark", width: 140),
  ]
  var query = data_table.Query {}
  live rows = copy_rows.rows_of(owed)
  live wanted = @query.search_words()

  // The table searches these again, more loosely, and `shown` makes sure that it keeps them all.
  live found = copy_rows.matching(@rows, @wanted)
  live table =
    data_table.table(@found, it => "{it.owed.ticket}", @columns, @query, on.query: @query = value)

  <data_table.DataTable table={@table} label="Copies">
    view cell(it, field) {
      match field {
        "chapter_order" => <ChapterCell name={it.owed.name}/>
        "owed.teacher" => <TeacherCell owed={it.owed}/>
        "needed" => <NeedCell need={it.owed.need}/>
        "owed.sent_at" => <SentCell owed={it.owed}/>
        else => <SentButton owed={it.owed}/>
      }
    }
  </data_table.DataTable>
}

view TeacherCell(owed: OwedCopy) {
  <span class="requester">{owed.teacher}</span>
  if owed.has_left { " " <LeftBadge/> }
  <small class="email">{owed.email}</small>
}

view SentCell(owed: OwedCopy) {
  match owed.sent_at {
    some(moment) => "{locale.moment_date(moment)}"
    none if owed.has_left => <span class="muted">"Not sent"</span>
    none => <span class="badge warning">"To send"</span>
  }
}

view SentButton(owed: OwedCopy) {
  live what = "{words.short_name(owed.name)}, to {owed.teacher}, {owed.email}"

  if owed.sent_at is none {
    <button
      class="small"
      aria-label="Mark sent: {@what}"
      on.click={await Server.copies.mark_sent(owed.ticket)}
    >
      "Mark sent"
    </button>
  } else {
    <button
      class="ghost small"
      aria-label="Mark unsent: {@what}"
      on.click={await Server.copies.mark_unsent(owed.ticket)}
    >
      "Mark unsent"
    </button>
  }
}
