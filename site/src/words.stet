// Phrases that several screens use.

pub fn pages(count: Int) -> Text { count.with_noun("page", "pages") }

pub fn chapters(count: Int) -> Text { count.with_noun("chapter", "chapters") }

pub fn book_size(chapter_count: Int, page_count: Int) -> Text {
  "{chapters(chapter_count)} · {pages(page_count)}"
}
