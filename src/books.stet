// The textbooks that the transcriber offers.
import calls
import unicode
import server/backend { Staff, Tx, User }
import ./access
import ./state { Book, Edition, State, Title }

pub data BookDetails { title: Title, edition: Edition }

pub data ListedBook { key id: Text, details: BookDetails }

fn BookDetails.new(book: Book) -> BookDetails {
  BookDetails { title: book.title, edition: book.edition }
}

export query list(_user: User, db: State) -> List<ListedBook> {
  access.books(db)
    .map(((id, book)) => ListedBook { id, details: BookDetails(book) })
    .sorted_by(listed => unicode.name_key(listed.details.title))
}

export mutation add(_: Staff, edit db: State, edit tx: Tx, details: BookDetails) -> Text {
  id = tx.new_id()
  save(edit db, id, details)
  id
}

fn save(edit db: State, id: Str, details: BookDetails) {
  book = Book { title: details.title, edition: details.edition }
  if db.books.find(it => it.name, book.name_key()) is some((other_id, _)) and other_id != id {
    fail calls.invalid("That book is already listed, in the same edition.", field: "title")
  }

  db.books.put(id, book)
}
