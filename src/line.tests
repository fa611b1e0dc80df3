import test_tabs { css }
import server/scenarios { becomes_true }
import ./main { play }
import ./scenes/listing { list_book }
import ./scenes/teachers { ask_for }
import ./scenes/the_line { line_of }
import ./scenes/users { joined, transcriber }

with scenarios

test "teachers who want one chapter share the place of its earliest request" with test_tabs {
  play(() => {
    (tess, ann, bo) = (transcriber(), joined("Ann"), joined("Bo"))
    biology = list_book(tess, "Biology", [24, 18, 31, 12])
    ask_for(bo, biology, [3])
    ask_for(ann, biology, [1])
    ask_for(bo, biology, [2])
    ask_for(ann, biology, [3])

    tab = ann.open_tab("/")
    expect tab.texts(css(".place h3"))
      == ["Chapter 3: Biology 3", "Chapter 1: Biology 1", "Chapter 2: Biology 2"]
    expect tab.texts(css(".place .position")) == ["Place 1", "Place 2", "Place 3"]
    expect tab.texts(css(".place .wanted")) == ["You and 1 other", "You", "1 teacher"]
    expect tab.texts(css("#in-line dd")) == ["3 chapters", "73 pages to go"]
    expect not tab.has_text(css(".line"), "Bo")
    expect tess.open_tab("/").texts(css(".place .requester")) == ["Bo", "Ann", "Ann", "Bo"]
  })
}

test "chapters that are reserved together line up in the book's order" {
  play(() => {
    (biology, ann) = (list_book(transcriber(), "Biology", [24, 18, 31]), joined("Ann"))
    ask_for(ann, biology, [3, 2, 1])
    expect line_of(ann) == ["Biology 1, 2, 3"]
  })
}

test "an empty line says so, and fills without a reload" with test_tabs {
  play(() => {
    tess = transcriber()
    (biology, tab) = (list_book(tess, "Biology", [24]), tess.open_tab("/"))
    expect tab.has_text(css(".empty"), "Nobody is waiting.")
    ask_for(joined("Ann"), biology, [1])
    expect becomes_true(15s, () => tab.is_visible("Chapter 1: Biology 1"))
  })
}

test "two editions of a chapter have a place each, and say which they are" with test_tabs {
  play(() => {
    (tess, ann) = (transcriber(), joined("Ann"))
    for (edition, pages) in [("3rd", 24), ("", 30)] {
      ask_for(ann, list_book(tess, "Biology", [pages], edition: edition))
    }

    expect ann.open_tab("/").texts(css(".place h3 + p"))
      == ["Biology (3rd) · 24 pages", "Biology · 30 pages"]
  })
}

test "a teacher who wants two editions is asked which one they're withdrawing" with test_tabs {
  play(() => {
    (tess, ann) = (transcriber(), joined("Ann"))
    for edition in ["3rd", "4th"] {
      ask_for(ann, list_book(tess, "Biology", [24], edition: edition))
    }

    tab = ann.open_tab("/mine")
    tab.click(css("tbody tr:last-child button", text: "Withdraw"))
    expect tab.has_text(css("dialog"), "Withdraw your request for Biology (4th), chapter 1?")
  })
}
