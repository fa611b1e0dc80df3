// Listing books, and finding them again.
import test_tabs { BrowserTab }
import server/scenarios { TestClient }
import ../state { Title }
import ../books { BookDetails }
import ../chapters { ChapterDetails }

// Lists a book whose chapters have these page counts, and returns their ids. They're numbered from
// 1, and called "Biology 1" and so on.
pub fn list_book(tess: TestClient, title: Title, page_counts: [Int]) -> List<Text> {
  book_id = tess.send(Server.books.add(BookDetails { title, edition: "" }))
  for i, pages in page_counts {
    details = ChapterDetails { number: i + 1, title: "{title} {i + 1}", pages }
    tess.send(Server.chapters.add(book_id, details))
  }

  tess.send(Server.books.one(book_id)).chapters.map(row => row.chapter.id)
}

pub fn open_book(client: TestClient, title: Str) -> BrowserTab {
  tab = client.open_tab("/books")
  tab.click(title)
  tab
}

// The id of the first book on the shelf, which is the only one in most scenes.
pub fn first_book(client: TestClient) -> Text { copy client.send(Server.books.list())[0].id }

pub fn book_named(client: TestClient, title: Str) -> Text {
  copy (client.send(Server.books.list()).first_where(it => it.details.title == title)
    else panic("not listed")).id
}
