import test_tabs { css }
import server/scenarios { becomes_true }
import ./books { BookDetails }
import ./chapters { ChapterDetails }
import ./main { play }
import ./requests
import ./scenes/listing { first_book, list_book }
import ./scenes/teachers { ask_for, no_need, reserved_edition }
import ./scenes/the_line { line_of }
import ./scenes/users { joined, transcriber }

with scenarios

test "teachers who want one chapter share the place of its earliest request" with test_tabs {
  play(() => {
    (tess, ann, bo) = (transcriber(), joined("Ann"), joined("Bo"))
    ids = list_book(tess, "Biology", [24, 18, 31, 12])
    ask_for(bo, ids[2])
    ask_for(ann, ids[0])
    ask_for(bo, ids[1])
    ask_for(ann, ids[2])

    tab = ann.open_tab("/")
    expect tab.texts(css(".place h3"))
      == ["Chapter 3: Biology 3", "Chapter 1: Biology 1", "Chapter 2: Biology 2"]
    expect tab.texts(css(".place .position")) == ["Place 1", "Place 2", "Place 3"]
    expect tab.texts(css(".place .wanted")) == ["You and 1 other", "You", "1 teacher"]
    expect tab.texts(css("#in-line dd")) == ["3 chapters", "73 pages to go"]
    expect not tab.has_text(css(".line"), "Bo")
    expect tess.open_tab("/").texts(css(".place .requester")) == ["Bo", "Ann", "Ann", "Bo"]
  })
}

test "chapters that are reserved together line up in the book's order" {
  play(() => {
    (ids, ann) = (list_book(transcriber(), "Biology", [24, 18, 31]), joined("Ann"))
    ann.send(Server.requests.reserve(first_book(ann), ids.reversed(), no_need))
    expect line_of(ann) == ["Biology 1, 2, 3"]
  })
}

test "an empty line says so, and fills without a reload" with test_tabs {
  play(() => {
    tess = transcriber()
    (ids, tab) = (list_book(tess, "Biology", [24]), tess.open_tab("/"))
    expect tab.has_text(css(".empty"), "Nobody is waiting.")
    ask_for(joined("Ann"), ids[0])
    expect becomes_true(15s, () => tab.is_visible("Chapter 1: Biology 1"))
  })
}

test "two editions of a chapter have a place each, and say which they are" with test_tabs {
  play(() => {
    (tess, ann) = (transcriber(), joined("Ann"))
    for (edition, pages) in [("3rd", 24), ("", 30)] {
      id = tess.send(Server.books.add(BookDetails { title: "Biology", edition }))
      tess.send(Server.chapters.add(id, ChapterDetails { number: 1, title: "Cells", pages }))
      chapter_ids = ann.send(Server.books.one(id)).chapters.map(row => row.chapter.id)
      ann.send(Server.requests.reserve(id, chapter_ids, no_need))
    }

    expect ann.open_tab("/").texts(css(".place h3 + p"))
      == ["Biology (3rd) · 24 pages", "Biology · 30 pages"]
  })
}

test "a teacher who wants two editions is asked which one they're withdrawing" with test_tabs {
  play(() => {
    (tess, ann) = (transcriber(), joined("Ann"))
    for edition in ["3rd", "4th"] { _ = reserved_edition(tess, ann, edition) }
    tab = ann.open_tab("/mine")
    tab.click(css("tbody tr:last-child button", text: "Withdraw"))
    expect tab.has_text(css("dialog"), "Withdraw your request for Biology (4th), chapter 1?")
  })
}
