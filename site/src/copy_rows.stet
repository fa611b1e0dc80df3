// How Copies is searched and sorted. The table's own search can't tell 2 from 12, and it sorts a
// column by just one field.
import fields
import text_search
import unicode
import extra/data_table { FilterOption }
import extra/text_order
import ../../src/chapter_names { ChapterName }
import ../../src/copies { OwedCopy }
import ./words

pub data CopyRow {
  owed: OwedCopy,
  chapter_order: Text,  // digits, since the table would align a column of numbers to the right
  shown: Text,          // folded, as `text_search.fold` does
}

pub CopyRow is fields.Fields

pub fn rows_of(owed: [OwedCopy]) -> List<CopyRow> {
  names = Set.of(owed.map(it => it.name)).keys().sorted_by(shelf_order)
  var ranks = Map<ChapterName, Int>()
  for rank, name in names { ranks[name] = rank }
  owed.map(it => CopyRow {
    owed: it,
    chapter_order: ranks[it.name].zero_pad(19),
    shown: text_search.fold(shown_text(it)),
  })
}

// The id keeps apart two books whose names differ only in their accents.
fn shelf_order(name: ChapterName) -> (Text, Text, Text, Int) {
  (text_order.sort_key(name.book), text_order.sort_key(name.edition), name.book_id, name.number)
}

// What its row shows, apart from dates and badges.
fn shown_text(owed: OwedCopy) -> Text {
  (chapter, book) = (words.chapter_title(owed.name), words.book_title(owed.name))
  "{chapter} {book} {owed.teacher} {owed.email} {owed.need.note}"
}

// The rows that have every one of these words, which are folded too.
pub fn matching(rows: [CopyRow], wanted: [Text]) -> List<CopyRow> {
  rows.filter(row => wanted.all(word => has_word(row.shown, word)))
}

// Part of a word is enough, unless it's a number.
fn has_word(text: Str, word: Str) -> Bool {
  if not text.contains(word) { return false }
  if not word.chars.all(unicode.is_digit) { return true }
  unicode.split_where(text, it => not unicode.is_letter(it) and not unicode.is_digit(it)).has(word)
}

// Left to itself, the table would only offer the teachers whom the search has found.
pub fn teacher_options(owed: [OwedCopy]) -> List<FilterOption> {
  names = Set.of(owed.map(it => it.teacher)).keys().sorted_by(it => text_order.sort_key(it))
  names.map(name => FilterOption { value: name, label: name })
}
