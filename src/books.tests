import test_tabs { css }
import server/scenarios { anonymous, kill, start }
import ./chapters
import ./main { play }
import ./work
import ./scenes/desk { complete, seen_setback }
import ./scenes/listing { list_book, open_book }
import ./scenes/starts { Cast }
import ./scenes/teachers { ask_for, give_up }
import ./scenes/users { joined, transcriber }

with scenarios

test "the transcriber lists books, and a teacher finds them by title" with test_tabs {
  play(() => {
    desk = transcriber().open_tab("/books")
    expect desk.is_visible("No books have been listed yet.")
    for title in ["World History", "algebra"] {
      desk.click("Add a book")
      desk.type("Title", title)
      desk.click("Add book")
      desk.click("Books")
    }

    tab = joined("Ann").open_tab("/books")
    expect tab.texts(css(".book h2")) == ["algebra", "World History"]
    expect not tab.is_visible("Add a book")
    tab.type("Search the books", "hist")
    expect tab.texts(css(".book h2")) == ["World History"]
  })
}

test "a search of the books looks in their editions too, and says if none matches" with test_tabs {
  play(() => {
    tab = Cast().bo.open_tab("/books")
    tab.type("Search the books", "3RD")
    expect tab.texts(css(".book h2")) == ["Biology"]
    tab.type("Search the books", "Latin")
    expect tab.count(css(".book")) == 0 and tab.is_visible("No book matches that.")
  })
}

test "a book can't be listed twice, but another edition can" {
  play(() => {
    tess = transcriber()
    _ = tess.send(Server.books.add(BookDetails { title: "Biology", edition: "2nd" }))
    expect tess.send(Server.books.add(BookDetails { title: " biology", edition: "2ND" })) fails e
      and e.message == "That book is already listed, in the same edition."
    _ = tess.send(Server.books.add(BookDetails { title: "Biology", edition: "3rd" }))
  })
}

test "a book can't be listed again with a space that doesn't show" {
  title = each("World  History", "World\u{a0}History")
  play(() => {
    tess = transcriber()
    _ = tess.send(Server.books.add(BookDetails { title: "World History", edition: "" }))
    expect tess.send(Server.books.add(BookDetails { title, edition: "" })) fails e
      and e.message == "That book is already listed, in the same edition."
  })
}

const gaps: [Str] = [" ", "  ", "\t", "\n", "\u{a0}", " \u{2003}", "\u{200b} ", " \u{200e}"]

// The ways to type a book that all read the same on the line. The plainest is first.
fn spellings(title: Str, edition: Str) -> List<BookDetails> {
  in_title = if edition.is_empty() { "{title}" } else { "{title} ({edition})" }
  pairs: List<(Text, Text)> = [
    (title, edition),
    (in_title, ""),
    (" {title.upper_ascii()}", "{edition.upper_ascii()} "),
  ]

  pairs.flat_map(pair => {
    gaps.map(gap => BookDetails {
      title: pair.0.replace(" ", gap),
      edition: pair.1.replace(" ", gap),
    })
  })
}

test "a book is refused just if it reads like one that's listed" {
  first = each(0, 4, 9, 23)  // Which spelling is listed first.
  play(() => {
    (tess, spare) = (transcriber(), BookDetails { title: "Spare", edition: "" })
    spare_id = tess.send(Server.books.add(spare))
    for (title, edition) in [("Math 1 2", ""), ("Math 12", ""), ("Math 12", "2nd ed")] {
      alike = spellings(title, edition)
      _ = tess.send(Server.books.add(alike[first]))
      for details in alike {
        adding = tess.post_call(Server.books.add(details))
        correcting = tess.post_call(Server.books.update(spare_id, Edit.of(spare, details)))
        expect adding.contains("already listed") and correcting.contains("already listed")
      }
    }
  })
}

test "a book can't be corrected into another that's listed" {
  play(() => {
    tess = transcriber()
    (second, third) = (
      BookDetails { title: "Biology", edition: "2nd" },
      BookDetails { title: "Biology", edition: "3rd" },
    )
    _ = tess.send(Server.books.add(second))
    id = tess.send(Server.books.add(third))
    expect tess.send(Server.books.update(id, Edit.of(third, second))) fails e
      and e.message == "That book is already listed, in the same edition."
    _ = tess.send(Server.books.update(id, Edit.of(third, BookDetails {
      ..third,
      title: "BIOLOGY",
    })))
  })
}

test "a teacher can't list a book, and a visitor can't see any" {
  play(() => {
    adding = Server.books.add(BookDetails { title: "Biology", edition: "" })
    expect joined("Ann").send(adding) fails e and e.kind is :forbidden
    expect anonymous().send(Server.books.list()) fails e and e.kind is :signed_out
  })
}

test "a book is added once, even if it's sent again after the server is killed" {
  play(() => {
    tess = transcriber()
    same_call = tess.with_header("idempotency-key", "k1")
    adding = Server.books.add(BookDetails { title: "Biology", edition: "" })
    id = same_call.send(adding)
    kill()
    start([])
    expect same_call.send(adding) == id
    expect tess.send(Server.books.list()).size == 1
  })
}

test "the transcriber renames a book, and removes it with its chapters" with test_tabs {
  play(() => {
    tess = transcriber()
    _ = list_book(tess, "Bilogy", [24, 18])
    tab = open_book(tess, "Bilogy")
    tab.click("Edit book")
    tab.type("Title", "Biology")
    tab.click("Save")
    expect tab.texts(css("h1")) == ["Biology"]
    tab.click("Remove book")
    tab.click("Remove")
    expect tab.is_visible("No books have been listed yet.")
  })
}

test "a book keeps all of its chapters if its last is reserved, and goes once that's withdrawn" {
  play(() => {
    (tess, ann) = (transcriber(), joined("Ann"))
    ask_for(ann, list_book(tess, "Biology", [24, 18, 31]), [3])
    _ = list_book(tess, "Chemistry", [9])
    removing = Server.books.remove(Seen.of(tess.send(Server.books.list())[0]))
    expect tess.send(removing) fails e and e.message.contains("Chapter 3 has been reserved")
    expect tess.send(Server.books.list()).map(book => book.chapter_count) == [3, 1]
    give_up(ann, 3)
    tess.send(removing)
    expect tess.send(Server.books.list()).map(book => book.pages) == [9]
  })
}

test "a finished chapter and its book can't be removed, until it's reopened and put back"
    with test_tabs {
  is_whole_book = each(true, false)
  play(() => {
    Cast { tess, bo, algebra, .. } = Cast()
    complete(tess, algebra.chapter(1))
    give_up(bo, 1)
    page = tess.send(Server.books.one(algebra.id))
    removing = if is_whole_book {
      Server.books.remove(Seen.of(page.book))
    } else {
      Server.chapters.remove(Seen.of(page.chapters[0].chapter))
    }

    expect tess.send(removing) fails e
      and e.message == "Chapter 1 is finished, so it can't be removed."
    tab = open_book(tess, "Algebra")
    expect not tab.is_visible("Remove book") and not tab.is_visible("Remove chapter 1")

    tess.send(Server.work.reopen(algebra.chapter(1)))
    tess.send(Server.work.put_back(seen_setback(algebra.chapter(1), leaves_line: true)))
    tess.send(removing)
    chapter_counts = tess.send(Server.books.list()).map(it => it.chapter_count)
    expect chapter_counts[..] == if is_whole_book { [4][..] } else { [0, 4][..] }
  })
}

test "the refusal says that a chapter is finished, even if it and earlier ones are reserved" {
  play(() => {
    Cast { tess, biology, .. } = Cast()
    complete(tess, biology.chapter(3))
    page = tess.send(Server.books.one(biology.id))
    for call in [
      Server.books.remove(Seen.of(page.book)),
      Server.chapters.remove(Seen.of(page.chapters[2].chapter)),
    ] {
      expect tess.send(call) fails e
        and e.message == "Chapter 3 is finished, so it can't be removed."
    }
  })
}

test "a book isn't removed from a screen that hasn't shown its new chapter" {
  play(() => {
    tess = transcriber()
    _ = list_book(tess, "Biology", [24])
    seen = copy tess.send(Server.books.list())[0]
    tess.send(Server.chapters.add(seen.id, ChapterDetails { number: 2, title: "Genes", pages: 9 }))
    expect tess.send(Server.books.remove(Seen.of(seen))) fails e and e.code == "changed_elsewhere"
  })
}

test "a teacher who opens one of the transcriber's screens is told why not" with test_tabs {
  play(() => {
    tab = joined("Ann").open_tab("/")
    expect tab.texts(css("nav a")) == ["The line", "My chapters", "Books"]
    tab.visit("/pace")
    expect tab.texts(css("h1")) == ["You don't have permission to do that."]
    tab.visit("/copies")
    expect tab.texts(css("h1")) == ["Only the transcriber can see that."]
    tab.visit("/books/gone")
    expect tab.texts(css("h1")) == ["That book is no longer listed."]
  })
}

test "a teacher can't rename or remove a book" with test_tabs {
  play(() => {
    _ = list_book(transcriber(), "Biology", [24, 18])
    ann = joined("Ann")
    expect ann.open_tab("/books").texts(css(".book small")) == ["2 chapters · 42 pages"]
    expect not open_book(ann, "Biology").is_visible("Edit book")
    book = copy ann.send(Server.books.list())[0]
    renaming = Server.books.update(book.id, Edit.of(book.details, BookDetails {
      title: "Mine",
      edition: "",
    }))

    expect ann.send(renaming) fails e and e.kind is :forbidden
    expect ann.send(Server.books.remove(Seen.of(book))) fails e and e.kind is :forbidden
  })
}
