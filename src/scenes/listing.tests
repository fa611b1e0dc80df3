// Listing a book, and opening its screen.
import test_tabs { BrowserTab }
import server/scenarios { TestClient }
import ../state { Edition, Title }
import ../books { BookDetails }
import ../chapters { ChapterDetails }

pub data SceneBook { id: Text, chapter_ids: List<Text> }

// The chapters have these page counts, and are numbered from 1. Without `titles`, they're called
// "Biology 1" and so on.
pub fn list_book(
  tess: TestClient,
  title: Title,
  page_counts: [Int],
  edition: Edition = "",
  titles: [Str] = [],
) -> SceneBook {
  id = tess.send(Server.books.add(BookDetails { title, edition }))
  for i, pages in page_counts {
    name: Text = if titles.is_empty() { "{title} {i + 1}" } else { titles[i] }
    tess.send(Server.chapters.add(id, ChapterDetails { number: i + 1, title: name, pages }))
  }

  SceneBook { id, chapter_ids: tess.send(Server.books.one(id)).chapters.map(row => row.chapter.id) }
}

// The id of the chapter with this number.
pub fn SceneBook.chapter(self, number: Int) -> Text { @chapter_ids[number - 1] }

pub fn open_book(client: TestClient, title: Str) -> BrowserTab {
  tab = client.open_tab("/books")
  tab.click(title)
  tab
}
