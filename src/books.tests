import test_tabs { css }
import server/scenarios { TestClient, anonymous, kill, start }
import ./account { joined }
import ./main { play }
import ./people { invited }

with scenarios

pub fn transcriber() -> TestClient { invited("Tess", :transcriber).0 }

test "the transcriber lists books, and a teacher finds them by title" with test_tabs {
  play(() => {
    desk = transcriber().open_tab("/")
    expect desk.is_visible("No books have been listed yet.")
    for title in ["World History", "algebra"] {
      desk.click("Add a book")
      desk.type("Title", title)
      desk.click("Add book")
    }

    tab = joined("Ann").open_tab("/")
    expect tab.texts(css(".book h2")) == ["algebra", "World History"]
    expect not tab.is_visible("Add a book")
    tab.type("Search the books", "hist")
    expect tab.texts(css(".book h2")) == ["World History"]
  })
}

test "a book can't be listed twice, but another edition can" {
  play(() => {
    tess = transcriber()
    _ = tess.send(Server.books.add(BookDetails { title: "Biology", edition: "2nd" }))
    expect tess.send(Server.books.add(BookDetails { title: " biology", edition: "2ND" })) fails e
      and e.message == "That book is already listed, in the same edition."
    _ = tess.send(Server.books.add(BookDetails { title: "Biology", edition: "3rd" }))
  })
}

test "a teacher can't list a book, and a visitor can't see any" {
  play(() => {
    adding = Server.books.add(BookDetails { title: "Biology", edition: "" })
    expect joined("Ann").send(adding) fails e and e.kind is :forbidden
    expect anonymous().send(Server.books.list()) fails e and e.kind is :signed_out
  })
}

test "a book is added once, even if it's sent again after the server is killed" {
  play(() => {
    tess = transcriber()
    same_call = tess.with_header("idempotency-key", "k1")
    adding = Server.books.add(BookDetails { title: "Biology", edition: "" })
    id = same_call.send(adding)
    kill()
    start([])
    expect same_call.send(adding) == id
    expect tess.send(Server.books.list()).size == 1
  })
}
