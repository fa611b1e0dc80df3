// One book, with its chapters.
import extra/data_table
import ../../src/account
import ../../src/books { BookPage }
import ./book_forms { BookButtons, ChapterButtons, NewChapterForm }
import ./books_screen { Cover }
import ./layout { Shell }
import ./words

view BookScreen(id: Text) at "/books/{id}" in Shell {
  live me = await Server.account.me()
  live page = await Server.books.one(id)
  live details = @page.book.details

  <title>{@details.title}</title>
  <header class="book-header">
    <Cover title={@details.title}/>
    <hgroup>
      <h1>{@details.title}</h1>
      <p>{@details.edition}</p>
      <p>{words.book_size(@page.book.chapter_count, @page.book.pages)}</p>
    </hgroup>
    if @me.is_transcriber { <BookButtons book={@page.book}/> }
  </header>
  <ChapterTable page={@page} is_transcriber={@me.is_transcriber}/>
  if @me.is_transcriber {
    <NewChapterForm
      book_id={id}
      next_number={(@page.chapters.last()?.chapter.details.number else 0) + 1}
    />
  }
}

view ChapterTable(page: BookPage, is_transcriber: Bool) {
  live columns = chapter_columns(is_transcriber)

  // Every chapter fits on one page, which a screen reader can go through from end to end.
  var query = data_table.Query { page_size: 1_000 }
  live table = data_table.table(
    page.chapters,
    row => row.chapter.id,
    @columns,
    @query,
    on.query: @query = value,
  )

  <data_table.Table table={@table} label="Chapters" empty="This book has no chapters yet.">
    view cell(row, field) {
      details = row.chapter.details
      match field {
        "chapter.details.number" => "{details.number}. {details.title}"
        "actions" => <ChapterButtons chapter={row.chapter}/>
        else => "{@table.cell_text(row, field)}"
      }
    }
  </data_table.Table>
}

fn chapter_columns(is_transcriber: Bool) -> List<data_table.Column> {
  var columns: List<data_table.Column> = [
    data_table.column("chapter.details.number", "Chapter", cell_class: "chapter"),
    data_table.column("chapter.details.pages", "Pages", cell_class: "pages"),
  ]

  if is_transcriber {
    columns.push(data_table.actions_column("Change", width: 104))
  }

  columns
}
