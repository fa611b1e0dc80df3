// The copies that the transcriber has to send, and those that she has sent.
import locale
import extra/data_table
import ../../src/copies { OwedCopy }
import ./cells { ChapterCell, LeftBadge, NeedCell, drawn_column }
import ./layout { Shell }
import ./words

view CopiesScreen() at "/copies" in Shell {
  live owed = await Server.copies.list()

  <title>"Copies"</title>
  <header>
    <hgroup>
      <h1>"Copies"</h1>
      <p>"A chapter is transcribed once, and each teacher who reserved it gets a copy."</p>
    </hgroup>
  </header>
  if @owed.is_empty() {
    <p class="empty">"Copies appear here as you finish chapters."</p>
  } else {
    <CopyTable owed={@owed}/>
  }
}

view CopyTable(owed: List<OwedCopy>) {
  live columns = [
    data_table.column("name.book", "Chapter", cell_class: "chapter", also_shows: [
      "name.edition", "name.title",
    ]),
    data_table.column("teacher", "Teacher", filter: true, cell_class: "teacher", also_shows: [
      "email",
    ]),
    drawn_column("needed", "Needed by"),
    data_table.column("sent_at", "Sent", cell_class: "sent"),
    data_table.actions_column("Mark", width: 140),
  ]
  live table = data_table.table(owed, it => "{it.ticket}", @columns)

  <data_table.DataTable table={@table} label="Copies">
    view cell(it, field) {
      match field {
        "name.book" => <ChapterCell name={it.name}/>
        "teacher" => <TeacherCell owed={it}/>
        "needed" => <NeedCell need={it.need}/>
        "sent_at" => <SentCell owed={it}/>
        else => <SentButton owed={it}/>
      }
    }
  </data_table.DataTable>
}

view TeacherCell(owed: OwedCopy) {
  <span class="requester">{owed.teacher}</span>
  if owed.has_left { " " <LeftBadge/> }
  <small class="email">{owed.email}</small>
}

view SentCell(owed: OwedCopy) {
  match owed.sent_at {
    some(moment) => "{locale.moment_date(moment)}"
    none if owed.has_left => <span class="muted">"Not sent"</span>
    none => <span class="badge warning">"To send"</span>
  }
}

view SentButton(owed: OwedCopy) {
  live what = "{words.short_name(owed.name)}, to {owed.teacher}, {owed.email}"

  if owed.sent_at is none {
    <button
      class="small"
      aria-label="Mark sent: {@what}"
      on.click={await Server.copies.mark_sent(owed.ticket)}
    >
      "Mark sent"
    </button>
  } else {
    <button
      class="ghost small"
      aria-label="Mark unsent: {@what}"
      on.click={await Server.copies.mark_unsent(owed.ticket)}
    >
      "Mark unsent"
    </button>
  }
}
