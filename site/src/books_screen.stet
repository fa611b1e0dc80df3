// The shelf of textbooks.
import icons { Icon }
import text_search
import ../../src/account
import ../../src/books { ListedBook }
import ./book_forms { NewBookDialog }
import ./braille { Braille }
import ./layout { Shell }
import ./words

view BooksScreen(edit search: Text = "") at "/books" in Shell {
  live me = await Server.account.me()
  live all_books = await Server.books.list()
  live found = @all_books.filter(book => {
    text_search.contains("{book.details.title} {book.details.edition}", @search.trim())
  })

  var is_adding = false

  <title>"Books"</title>
  <header>
    <hgroup>
      <h1>"Books"</h1>
      if @me.is_transcriber {
        <p>"The textbooks that teachers can reserve chapters from."</p>
      } else {
        <p>"Open a book to reserve the chapters that your students will need."</p>
      }
    </hgroup>
    if @me.is_transcriber {
      <button class="primary" on.click={@is_adding = true}>
        <Icon name={icons.plus}/>
        "Add a book"
      </button>
    }
  </header>
  if @all_books.is_empty() {
    <p class="empty">"No books have been listed yet."</p>
  } else {
    <input
      type="search"
      class="short-form"
      aria-label="Search the books"
      placeholder="Search the books"
      value={edit @search}
    />
    if @found.is_empty() { <p class="empty">"No book matches that."</p> }
    <ul class="shelf">
      for book in @found { <BookCard book={book}/> }
    </ul>
  }
  if @is_adding { <NewBookDialog on.close={@is_adding = false}/> }
}

view BookCard(book: ListedBook) {
  <li class="book card">
    <Cover title={book.details.title}/>
    <div>
      <h2><a href="/books/{book.id}">{book.details.title}</a></h2>
      <p class="muted">{book.details.edition}</p>
      <small class="muted">{words.book_size(book.chapter_count, book.pages)}</small>
    </div>
  </li>
}

// A book's cover has the start of its title in braille, on a color that the title always has.
pub view Cover(title: Str) {
  live letters = title.lower_ascii().bytes.filter(byte => byte is 'a'..='z').utf8_lossy()
  live shade = title.bytes.sum(byte => Int(byte)) % 6

  <div class="cover cover-{@shade}"><Braille text={@letters.first_bytes(3)}/></div>
}
