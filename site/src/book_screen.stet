// One book, with its chapters.
import extra/data_table
import ../../src/account
import ../../src/books { BookPage, ChapterRow }
import ./book_forms { BookButtons, ChapterButtons, NewChapterForm }
import ./books_screen { Cover }
import ./layout { Shell }
import ./cells { drawn_column, LeftBadge, ReadyWeek, StandingBadge }
import ./reserve_form { ReserveBar }
import ./words

view BookScreen(id: Text) at "/books/{id}" in Shell {
  live me = await Server.account.me()
  live page = await Server.books.one(id)
  live details = @page.book.details
  var ticked: List<Text> = []

  <title>{@details.title}</title>
  <header class="book-header">
    <Cover title={@details.title}/>
    <hgroup>
      <h1>{@details.title}</h1>
      <p>{@details.edition}</p>
      <p>{words.book_size(@page.book.chapter_count, @page.book.pages)}</p>
    </hgroup>
    if @me.is_transcriber {
      <BookButtons book={@page.book} may_remove={@page.chapters.all(row => row.may_remove)}/>
    }
  </header>
  <ChapterTable page={@page} is_transcriber={@me.is_transcriber} ticked={edit @ticked}/>
  if @me.is_transcriber {
    <NewChapterForm
      book_id={id}
      next_number={(@page.chapters.last()?.chapter.details.number else 0) + 1}
    />
  } else if not @page.chapters.is_empty() {
    <ReserveBar page={@page} ticked={edit @ticked}/>
  }
}

view ChapterTable(page: BookPage, is_transcriber: Bool, edit ticked: List<Text>) {
  live columns = chapter_columns(is_transcriber)
  var query = cells.all_on_one_page
  live table = data_table.table(
    page.chapters,
    row => row.chapter.id,
    @columns,
    @query,
    on.query: @query = value,
  )

  <data_table.Table table={@table} label="Chapters" empty="This book has no chapters yet.">
    view cell(row, field) {
      match field {
        "chapter" if is_transcriber => "{chapter_name(row)}"
        "chapter" => <ChapterCheckbox row={row} ticked={edit @ticked}/>
        "ready" => <ReadyWeek standing={row.standing}/>
        "standing" => <StandingBadge standing={row.standing}/>
        "wanted" if row.is_only_for_leavers => <LeftBadge/>
        "wanted" => <span class.muted={row.teacher_count == 0}>
          {words.wanted_by(row.teacher_count, row.is_mine)}
        </span>
        "actions" => <ChapterButtons row={row}/>
        else => "{@table.cell_text(row, field)}"
      }
    }
  </data_table.Table>
}

view ChapterCheckbox(row: ChapterRow, edit ticked: List<Text>) {
  live id = row.chapter.id

  <label>
    <input
      type="checkbox"
      checked={row.is_mine or @ticked.has(@id)}
      disabled={row.is_mine}
      on.change={if checked { @ticked.push(@id) } else { @ticked.retain(other => other != @id) }}
    />
    {chapter_name(row)}
  </label>
}

fn chapter_name(row: ChapterRow) -> Text {
  "{row.chapter.details.number}. {row.chapter.details.title}"
}

fn chapter_columns(is_transcriber: Bool) -> List<data_table.Column> {
  var columns: List<data_table.Column> = [
    drawn_column("chapter", "Chapter"),
    data_table.column("chapter.details.pages", "Pages", sortable: false, cell_class: "pages"),
    drawn_column("wanted", "Wanted by"),
    drawn_column("standing", "In line"),
    drawn_column("ready", "Ready"),
  ]

  if is_transcriber {
    columns.push(data_table.actions_column("Change", width: 130))
  }

  columns
}
