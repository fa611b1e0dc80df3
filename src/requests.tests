import calls { Seen }
import test_tabs { css }
import server/scenarios { TestClient, wait }
import ./books
import ./chapters
import ./main { play }
import ./scenes/desk { complete, set_pace }
import ./scenes/listing { SceneBook, list_book, open_book }
import ./scenes/teachers { ask_for, no_need }
import ./scenes/the_line { line_of }
import ./scenes/users { joined, transcriber }

with scenarios

fn teacher_counts(client: TestClient, book: SceneBook) -> List<Int> {
  client.send(Server.books.one(book.id)).chapters.map(row => row.teacher_count)
}

test "a teacher reserves the ticked chapters, and sees which ones are shared" with test_tabs {
  play(() => {
    biology = list_book(transcriber(), "Biology", [24, 18, 31, 12])
    bo = joined("Bo")
    ask_for(bo, biology, [2, 3])
    tab = open_book(joined("Ann"), "Biology")
    tab.click("1. Biology 1")
    tab.click("2. Biology 2")
    expect tab.is_visible("2 chapters · 42 pages")
    tab.click("Reserve")
    tab.click("Reserve 2 chapters")
    expect tab.texts(css("td.wanted")) == ["You", "You and 1 other", "1 teacher", "Nobody"]
    expect tab.is_disabled("1. Biology 1") and tab.is_disabled("Reserve")
    tab.click("Tick all")
    expect tab.is_visible("2 chapters · 43 pages")
  })
}

test "a chapter is reserved once, whatever the network does" with test_tabs {
  play(() => {
    biology = list_book(transcriber(), "Biology", [24])
    ann = joined("Ann")
    tab = open_book(ann, "Biology")
    tab.click("1. Biology 1")
    tab.click("Reserve")
    tab.set_network(each(:lost_request(1), :lost_reply(1), :repeat(5s)))
    tab.click("Reserve 1 chapter")
    wait(45s)
    expect teacher_counts(ann, biology) == [1] and tab.texts(css("td.wanted")) == ["You"]
  })
}

test "asking twice for a chapter makes one request" {
  play(() => {
    (biology, ann) = (list_book(transcriber(), "Biology", [24]), joined("Ann"))
    ask_for(ann, biology, [1, 1])
    ask_for(ann, biology, [1])
    expect teacher_counts(ann, biology) == [1]
  })
}

test "nothing is reserved if one of the chapters has gone, or none was ticked" {
  play(() => {
    (biology, ann) = (list_book(transcriber(), "Biology", [24]), joined("Ann"))
    expect ann.send(
      Server.requests.reserve(biology.id, [biology.chapter(1), "gone"], no_need)
    ) fails e and e.message.contains("no longer listed")
    expect ann.send(Server.requests.reserve(biology.id, [], no_need)) fails e
      and e.message == "Tick the chapters that you need."
    expect teacher_counts(ann, biology) == [0]
  })
}

test "the transcriber can't reserve a chapter" with test_tabs {
  play(() => {
    tess = transcriber()
    biology = list_book(tess, "Biology", [24])
    expect not open_book(tess, "Biology").is_visible("Reserve")
    expect ask_for(tess, biology, [1]) fails e
      and e.message == "Only teachers can reserve chapters."
  })
}

test "a chapter or a book can't be removed from under a request" with test_tabs {
  play(() => {
    tess = transcriber()
    biology = list_book(tess, "Biology", [24])
    ask_for(joined("Ann"), biology)
    tab = open_book(tess, "Biology")
    expect not tab.is_visible("Remove chapter 1") and not tab.is_visible("Remove book")
    page = tess.send(Server.books.one(biology.id))
    refusal = "Chapter 1 has been reserved, so it can't be removed."
    expect tess.send(Server.chapters.remove(Seen.of(page.chapters[0].chapter))) fails e
      and e.message == refusal
    expect tess.send(Server.books.remove(Seen.of(page.book))) fails e and e.message == refusal
  })
}

test "a teacher sees the week before reserving, with a shared chapter counted once" with test_tabs {
  play(() => {
    (tess, bo) = (transcriber(), joined("Bo"))
    biology = list_book(tess, "Biology", [10, 20, 20, 20, 15])
    ask_for(bo, biology, [1, 2, 3])
    complete(tess, biology.chapter(1))
    set_pace(tess, 20)

    tab = open_book(joined("Ann"), "Biology")
    tab.click("1. Biology 1")
    expect tab.is_visible("Already finished, so there's no wait.")
    tab.click("2. Biology 2")
    expect tab.has_text(css(".tick-bar"), "week of Mar 1, 2027")
    tab.click("5. Biology 5")
    expect tab.has_text(css(".tick-bar"), "week of Mar 15, 2027")
    expect line_of(bo) == ["03-01: Biology 2", "03-08: Biology 3"]

    tab.click("Reserve")
    tab.click("Reserve 3 chapters")
    expect tab.texts(css("td.ready"))
      == ["Now", "Week of Mar 1, 2027", "Week of Mar 8, 2027", "", "Week of Mar 15, 2027"]
  })
}
