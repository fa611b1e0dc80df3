// Phrases that several screens use.
import locale
import time { Date }
import ../../share/titles
import ../../src/chapter_names { ChapterName }

pub fn pages(count: Int) -> Text { count.with_noun("page", "pages") }

pub fn chapters(count: Int) -> Text { count.with_noun("chapter", "chapters") }

pub fn book_size(chapter_count: Int, page_count: Int) -> Text {
  "{chapters(chapter_count)} · {pages(page_count)}"
}

pub fn wanted_by(teacher_count: Int, is_mine: Bool) -> Text {
  match (teacher_count, is_mine) {
    (0, _) => "Nobody"
    (1, true) => "You"
    (_, true) => "You and {(teacher_count - 1).with_noun("other", "others")}"
    (_, false) => teacher_count.with_noun("teacher", "teachers")
  }
}

pub fn chapter_title(name: ChapterName) -> Text { "Chapter {name.number}: {name.title}" }

pub fn book_title(name: ChapterName) -> Text { titles.with_edition(name.book, name.edition) }

// Names a chapter in a question, or on a button for a screen reader.
pub fn short_name(name: ChapterName) -> Text { "{book_title(name)}, chapter {name.number}" }

pub fn week(monday: Date?) -> Text {
  monday.map(day => "Week of {locale.date(day)}") else "No date yet"
}

pub fn can_wait(monday: Date) -> Text { "Can wait until {locale.date(monday)}" }

pub fn weeks_away(monday: Date, this_week: Date) -> Text {
  count = (monday.day_number() - this_week.day_number()) / 7
  match count {
    0 => "This week"
    1 => "Next week"
    else => "In {count} weeks"
  }
}

pub const spacing = "The dates are for the first chapter. Each one after it gets dates that are later by the weeks between chapters."
