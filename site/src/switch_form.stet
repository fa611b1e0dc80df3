// Where a teacher switches the chapters that they've ticked to another book.
import calls
import editing { Draft }
import text_search
import widgets/combobox
import widgets/toasts
import ../../share/titles
import ../../src/books
import ../../src/reservations { Reservation }
import ../../src/switches
import ./preview_dialog { Preview, PreviewDialog }
import ./words

data Choice { book_id: Text? }

// `on.close` says whether the chapters were switched.
pub view SwitchDialog(chosen: List<Reservation>, on.close: Bool) {
  // These keep what was ticked when the dialog opened, so that a chapter that has since been
  // withdrawn or finished is refused, and not quietly left out.
  var tickets = chosen.map(it => it.withdrawal.ticket)
  var name = copy (chosen.first() else panic("a chapter is ticked")).name
  var draft = Draft<Choice>.blank()

  fn save(choice: Choice) {
    book_id =
      choice.book_id else fail calls.invalid("Choose the book to switch to.", field: "book_id")
    await Server.switches.save(@tickets, book_id)
    toasts.show("You've switched {words.chapters(@tickets.size)}.", kind: :success)
    await on.close(true)
  }

  // A half-typed search isn't worth quoting back after a reload.
  <PreviewDialog
    label="Switch book"
    accept="Switch {words.chapters(@tickets.size)}"
    on.cancel={on.close(false)}
    edits={edit @draft}
    key={@name.book_id}
    data-never-store=""
    on.submit={await save(form)}
  >
    <h2>"Switch {words.chapters(@tickets.size)} of {words.book_title(@name)}"</h2>
    <p>
      "You get the other book's chapters with the same numbers, and keep your dates and notes. It counts as a new reservation, so you give up the seniority that you had."
    </p>
    <BookField other_than={@name.book_id} book_id={edit @draft.book_id}/>
    if @draft.book_id.value() is some(book_id) {
      <SwitchPreview tickets={@tickets} book_id={book_id}/>
    }
  </PreviewDialog>
}

view BookField(other_than: Text, edit book_id: Draft<Text?>) {
  var search = ""
  live listed = Server.books.list()
  live options = @listed.map(all => {
    all
      .filter(it => it.id != other_than)
      .map(it => combobox.Option {
        value: it.id,
        label: titles.with_edition(it.details.title, it.details.edition),
      })
      .filter(it => text_search.contains(it.label, @search.trim()))
  })

  // Enter in a field would send the form, and a switch can't be undone. This isn't
  // on.keydown.enter, which lets Shift+Enter through.
  <div class="book-field" on.keydown={if event.key == "Enter" { event.prevent_default() }}>
    <label>
      "Switch to"
      <combobox.SelectField
        value={edit @book_id}
        options={@options}
        placeholder="Search the books"
        no_options="No other book matches that."
        not_an_option="Choose one of the listed books."
        on.search={@search = value}
      />
    </label>
  </div>
}

view SwitchPreview(tickets: List<Int>, book_id: Text) {
  live preview = Server.switches.preview(tickets, book_id)

  <Preview rows={@preview} failure={@preview.failure}/>
}
