import test_tabs { css }
import server/scenarios { TestClient, becomes_true }
import ./account { joined }
import ./books { BookDetails, transcriber }
import ./chapters { ChapterDetails, list_book }
import ./main { play }
import ./needs { no_need }
import ./requests { ask_for, first_book }
import ./state

with scenarios

// The chapters' numbers, from the front of the line.
pub fn order(client: TestClient) -> List<Int> {
  client.send(Server.line.whole()).places.map(place => place.name.number)
}

test "teachers who want one chapter share the place of its earliest request" with test_tabs {
  play(() => {
    (tess, ann, bo) = (transcriber(), joined("Ann"), joined("Bo"))
    ids = list_book(tess, "Biology", [24, 18, 31, 12])
    ask_for(bo, ids[2])
    ask_for(ann, ids[0])
    ask_for(bo, ids[1])
    ask_for(ann, ids[2])

    tab = ann.open_tab("/")
    expect tab.texts(css(".place h3"))
      == ["Chapter 3: Biology 3", "Chapter 1: Biology 1", "Chapter 2: Biology 2"]
    expect tab.texts(css(".place .position")) == ["Place 1", "Place 2", "Place 3"]
    expect tab.texts(css(".place .wanted")) == ["You and 1 other", "You", "1 teacher"]
    expect tab.texts(css("#in-line dd")) == ["3 chapters", "73 pages to go"]
    expect not tab.has_text(css(".line"), "Bo")
    expect tess.open_tab("/").texts(css(".place .requester")) == ["Bo", "Ann", "Ann", "Bo"]
  })
}

test "chapters that are reserved together line up in the book's order" {
  play(() => {
    (ids, ann) = (list_book(transcriber(), "Biology", [24, 18, 31]), joined("Ann"))
    ann.send(Server.requests.reserve(first_book(ann), ids.reversed(), no_need))
    expect order(ann) == [1, 2, 3]
  })
}

test "an empty line says so, and fills without a reload" with test_tabs {
  play(() => {
    tess = transcriber()
    (ids, tab) = (list_book(tess, "Biology", [24]), tess.open_tab("/"))
    expect tab.has_text(css(".empty"), "Nobody is waiting.")
    ask_for(joined("Ann"), ids[0])
    expect becomes_true(15s, () => tab.is_visible("Chapter 1: Biology 1"))
  })
}

// Lists an edition of Biology that has one chapter, which the teacher reserves. Returns its id.
pub fn reserved_edition(tess: TestClient, teacher: TestClient, edition: state.Edition) -> Text {
  id = tess.send(Server.books.add(BookDetails { title: "Biology", edition }))
  tess.send(Server.chapters.add(id, ChapterDetails { number: 1, title: "Cells", pages: 24 }))
  chapter_ids = teacher.send(Server.books.one(id)).chapters.map(row => row.chapter.id)
  teacher.send(Server.requests.reserve(id, chapter_ids, no_need))
  copy chapter_ids[0]
}

test "two editions of a chapter have a place each, and say which they are" with test_tabs {
  play(() => {
    (tess, ann) = (transcriber(), joined("Ann"))
    for (edition, pages) in [("3rd", 24), ("", 30)] {
      id = tess.send(Server.books.add(BookDetails { title: "Biology", edition }))
      tess.send(Server.chapters.add(id, ChapterDetails { number: 1, title: "Cells", pages }))
      chapter_ids = ann.send(Server.books.one(id)).chapters.map(row => row.chapter.id)
      ann.send(Server.requests.reserve(id, chapter_ids, no_need))
    }

    expect ann.open_tab("/").texts(css(".place h3 + p"))
      == ["Biology (3rd) · 24 pages", "Biology · 30 pages"]
  })
}

test "a teacher who wants two editions is asked which one they're withdrawing" with test_tabs {
  play(() => {
    (tess, ann) = (transcriber(), joined("Ann"))
    for edition in ["3rd", "4th"] { _ = reserved_edition(tess, ann, edition) }
    tab = ann.open_tab("/mine")
    tab.click(css("tbody tr:last-child button", text: "Withdraw"))
    expect tab.has_text(css("dialog"), "Withdraw your request for Biology (4th), chapter 1?")
  })
}
