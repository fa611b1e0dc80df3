import test_tabs { BrowserTab, css }
import server/scenarios
import ./main { play }
import ./scenes/desk { complete }
import ./scenes/listing { list_book, open_book }
import ./scenes/starts { Cast }
import ./scenes/teachers { ask_for }
import ./scenes/the_line { line_of }
import ./scenes/users { joined, transcriber }

with scenarios

fn type_chapter(tab: BrowserTab, title: Str, pages: Str) {
  tab.type("Chapter title", title)
  tab.type("Page count", pages)
  tab.click("Add chapter")
}

test "chapters are numbered as they're added, and listed in order with their pages" with test_tabs {
  play(() => {
    tab = transcriber().open_tab("/books")
    tab.click("Add a book")
    tab.type("Title", "Biology")
    tab.click("Add book")
    expect tab.is_visible("This book has no chapters yet.")
    type_chapter(tab, "Cells", "24")
    tab.type("Chapter number", "10")
    type_chapter(tab, "Ecology", "31")
    expect tab.value("Chapter number") == "11"
    tab.type("Chapter number", "2")
    type_chapter(tab, "Genes", "18")
    expect tab.texts(css("td.chapter")) == ["1. Cells", "2. Genes", "10. Ecology"]
    expect tab.texts(css("td.pages")) == ["24", "18", "31"]
    expect tab.is_visible("3 chapters · 73 pages")
  })
}

test "a repeated number or an empty chapter is explained, and what was typed stays" with test_tabs {
  play(() => {
    tess = transcriber()
    _ = list_book(tess, "Biology", [24])
    tab = open_book(tess, "Biology")
    type_chapter(tab, "Genes", "0")
    expect tab.is_visible("Enter from 1 to 9,999 pages.")
    tab.type("Chapter number", "1")
    type_chapter(tab, "Genes", "18")
    expect tab.is_visible("This book already has a chapter 1.")
    expect tab.value("Chapter title") == "Genes" and tab.count(css("td.chapter")) == 1
  })
}

test "a number, a title and a note can reach their limits, but not pass them" with test_tabs {
  play(() => {
    Cast { tess, cy, .. } = Cast()
    desk = open_book(tess, "Algebra")
    desk.type("Chapter number", "1000")
    type_chapter(desk, "Index", "25")
    expect desk.texts(css(".field-error")) == ["Enter a number from 0 to 999."]
    desk.type("Chapter number", "999")
    type_chapter(desk, "x".repeat(151), "25")
    expect desk.texts(css(".field-error")) == ["Enter a title of up to 150 characters."]
    type_chapter(desk, "Index", "25")
    desk.type("Chapter number", "0")
    type_chapter(desk, "Preface", "25")
    expect desk.texts(css("td.chapter")) == ["0. Preface", "1. Algebra 1", "999. Index"]

    tab = open_book(cy, "Algebra")
    for label in ["999. Index", "0. Preface", "Reserve"] { tab.click(label) }
    tab.type("Note for the transcriber", "x".repeat(201))
    tab.click("Reserve 2 chapters")
    expect tab.texts(css(".field-error")) == ["Keep the note to 200 characters."]
    tab.type("Note for the transcriber", "x".repeat(200))
    tab.click("Reserve 2 chapters")
    expect tab.is_visible("You've reserved 2 chapters.")
    expect line_of(cy)[2..] == ["03-15: Algebra 1, 0", "03-22: Algebra 999"]
  })
}

test "the transcriber corrects one chapter and removes another" with test_tabs {
  play(() => {
    tess = transcriber()
    _ = list_book(tess, "Biology", [24, 18])
    tab = open_book(tess, "Biology")
    tab.click("Edit chapter 1")
    tab.type("Number", "2")
    tab.click("Save")
    expect tab.is_visible("This book already has a chapter 2.")
    tab.type("Number", "1")
    tab.type("Number of pages", "42")
    tab.click("Save")
    tab.click("Remove chapter 2")
    tab.click("Remove")
    expect tab.texts(css("td.pages")) == ["42"]
  })
}

test "a teacher can't add, edit or remove a chapter" with test_tabs {
  play(() => {
    (tess, ann) = (transcriber(), joined("Ann"))
    biology = list_book(tess, "Biology", [24])
    id = biology.chapter(1)
    details = ChapterDetails { number: 1, title: "Biology 1", pages: 24 }
    expect not open_book(ann, "Biology").is_visible("Edit chapter 1")
    expect ann.send(Server.chapters.add(biology.id, details)) fails e and e.kind is :forbidden
    expect ann.send(Server.chapters.update(id, Edit.of(details, details))) fails e
      and e.kind is :forbidden
    expect ann.send(Server.chapters.remove(Seen.of(ListedChapter { id, details }))) fails e
      and e.kind is :forbidden
  })
}

test "a chapter's buttons are apart, on a phone too" with test_tabs {
  set_time_limit(2m)
  play(() => {
    tess = transcriber()
    biology = list_book(tess, "Biology", [24, 18])
    ask_for(joined("Ann"), biology, [1])
    complete(tess, biology.chapter(1))
    tab = open_book(tess, "Biology")
    for width in [320, 390, 1280] {
      tab.resize(width, 800)
      for (number, other) in [(1, "Reopen"), (2, "Remove")] {
        edit_button = tab.bounding_box("Edit chapter {number}")
        expect not edit_button.overlaps(tab.bounding_box("{other} chapter {number}"))
      }

      expect not tab.overflows_horizontally(css("html"))
    }
  })
}
