// These tests draw what people do on the page. model_check.tests only sends calls, so it can't see
// what the page itself stops or loses.
import test_tabs { BrowserTab, css, role }
import server/scenarios { TestClient, checkpoint, wait }
import ./books
import ./copies
import ./line
import ./main { play }
import ./reservations
import ./schedule { Status }
import ./work
import ./scenes/desk { begin, set_pace }
import ./scenes/listing { SceneBook, list_book, open_book }
import ./scenes/teachers { ask_for, give_up }
import ./scenes/users { joined, transcriber }

with scenarios, test_tabs

type Number = Int where 1 <= it <= 4
type Pace = Int where 5 <= it <= 60
type PagesDone = Int where 0 <= it < 12

// Ann has reserved every chapter. Returns Tess, Ann and the book.
fn reserved_book(page_counts: [Int] = [24, 18, 31, 12]) -> (TestClient, TestClient, SceneBook) {
  (tess, ann) = (transcriber(), joined("Ann"))
  biology = list_book(tess, "Biology", page_counts)
  ask_for(ann, biology)
  (tess, ann, biology)
}

fn status_of(client: TestClient, book: SceneBook, number: Int) -> Status {
  client.send(Server.books.one(book.id)).chapters[number - 1].standing.status
}

// ## Someone who works alone is never told to try again

// What she does with a chapter if it's in progress. One that's waiting is started.
type Press = save(PagesDone) | finish | put_back

fn press_once(tess: TestClient, tab: BrowserTab, biology: SceneBook, number: Int, press: Press) {
  match (status_of(tess, biology, number), press) {
    (:waiting, _) => {
      tab.click("Start Biology, chapter {number}")
      if tab.is_visible("Start it anyway") { tab.click("Start it anyway") }
      expect status_of(tess, biology, number) is :started
    }
    (:started, :save(pages)) => {
      tab.type("Pages done of Biology, chapter {number}", "{pages}")
      tab.click("Save progress on Biology, chapter {number}")
      places = tess.send(Server.line.whole()).places
      expect places.first_where(it => it.name.number == number)?.pages_done == pages
    }
    (:started, :finish) => {
      tab.click("Finish Biology, chapter {number}")
      tab.click("Mark finished")
      expect status_of(tess, biology, number) is :finished
    }
    (:started, :put_back) => {
      tab.click("Put back Biology, chapter {number}")
      tab.click("Put it back")
      expect status_of(tess, biology, number) is :waiting
    }
    else => {}
  }
}

test "each of the transcriber's presses works, whatever she did before" (
  pace: Pace?,
  presses: [(Number, Press); 12],
) {
  set_time_limit(5m)
  play(() => {
    (tess, _, biology) = reserved_book()
    if pace is some(pages) { set_pace(tess, pages) }
    tab = tess.open_tab("/")
    for (number, press) in presses {
      press_once(tess, tab, biology, number, press)
      wait(1s)
    }
  })
}

test "each withdrawal and removal works, whichever came before it" (turns: [u8; 4]) {
  set_time_limit(5m)
  numbers = [1, 2, 3, 4].sorted_by(number => turns[number - 1])
  play(() => {
    (tess, ann, _) = reserved_book()
    (mine, book) = (ann.open_tab("/mine"), open_book(tess, "Biology"))
    for number in numbers {
      mine.click("Withdraw Biology, chapter {number}")
      mine.click("Withdraw")
      wait(3s)
      book.click("Remove chapter {number}")
      book.click("Remove")
      expect not book.is_visible("{number}. Biology {number}")
    }

    book.click("Remove book")
    book.click("Remove")
    expect book.is_visible("No books have been listed yet.")
  })
}

// ## What someone is in the middle of stays, however the line moves

// These are ahead of chapters 2 and 25, or behind them.
const other_chapters = [1, 3, 26, 27]

type OtherChapter = Int where 0 <= it < 4
type Move = change_pace(Pace) | advance(OtherChapter) | withdraw(OtherChapter)

fn move_line(tess: TestClient, ann: TestClient, biology: SceneBook, move: Move) {
  match move {
    :change_pace(pages) => set_pace(tess, pages)
    :advance(other) => {
      number = other_chapters[other]
      match status_of(tess, biology, number) {
        :unreserved => ask_for(ann, biology, [number])
        :waiting => begin(tess, biology.chapter(number))
        :started => tess.send(Server.work.finish(biology.chapter(number)))
        :finished => tess.send(Server.work.reopen(biology.chapter(number)))
      }
    }
    :withdraw(other) => {
      number = other_chapters[other]
      mine = ann.send(Server.reservations.mine())
      if mine.any(it => it.name.number == number) { give_up(ann, number) }
    }
  }
}

fn tab_after(client: TestClient, address: Str, button: Str) -> BrowserTab {
  tab = client.open_tab(address)
  tab.click(button)
  tab
}

test "typing, the focus and open questions stay, however the line moves" (moves: [Move; 6]) {
  set_time_limit(10m)
  play(() => {
    (tess, ann, biology) = reserved_book(List.filled(27, 12))
    for id in biology.chapter_ids[..2] { begin(tess, id) }
    (line, book) = (tess.open_tab("/"), open_book(tess, "Biology"))
    book.click("Edit chapter 25")
    (planning, ticking) = (
      tab_after(ann, "/mine", "Plan Biology, chapter 25"),
      tab_after(ann, "/mine", "Plan Biology, chapter 2"),
    )
    planning.click("Plan dates")
    _ = list_book(tess, "Chemistry", [12, 12])
    switching = tab_after(ann, "/mine", "Plan Biology, chapter 2")
    switching.click("Switch book")
    switching.type("Switch to", "Chem")
    switching.click(role(:option, "Chemistry"))
    fields = [
      (planning, Text("Weeks between chapters")),
      (line, Text("Pages done of Biology, chapter 2")),
      (book, Text("Number of pages")),
      (tab_after(ann, "/mine", "Edit Biology, chapter 25"), Text("Note for the transcriber")),
    ]
    for (tab, field) in fields { tab.type(field, "7") }
    questions = [
      tab_after(tess, "/", "Finish Biology, chapter 2"),
      tab_after(tess, "/", "Start Biology, chapter 25"),
      tab_after(ann, "/mine", "Withdraw Biology, chapter 25"),
    ]

    for move in moves {
      move_line(tess, ann, biology, move)
      wait(3s)
      for (tab, field) in fields {
        expect tab.count(field) == 1 and tab.value(field) == "7" and tab.is_focused(field)
      }

      expect switching.value("Switch to") == "Chemistry" and switching.is_focused("Switch to")
      expect ticking.is_checked("Plan Biology, chapter 2")
      for tab in questions { expect tab.count(css("dialog")) == 1 }
    }
  })
}

// ## Each control and each mail says which chapter it's about

// What `tab.screen()` has between two marks. It shows a button as [name], and a field as
// <name: "value">.
fn marked(screen: Str, open: Str, close: Str) -> List<Text> {
  screen.split_text(open).list()[1..].map(part => Text(part.cut_text(close).0))
}

fn check_names_differ(tabs: [BrowserTab]) {
  wait(10s)
  for tab in tabs {
    buttons = marked(tab.screen(), "[", "]").filter(name => tab.count(role(:button, name)) > 1)
    fields = marked(tab.screen(), "<", `: "`).filter(name => tab.count(role(:field, name)) > 1)
    expect buttons + fields == []
  }
}

// Two of the chapters share a book. The other two share all but their edition.
test "no two buttons, fields or mails read the same, at any stage of the work" {
  play(() => {
    (tess, ann, biology) = reserved_book([24, 24])
    book = open_book(tess, "Biology")
    editions =
      ["3rd", "4th"].map(it => list_book(tess, "Biology", [24], edition: it, titles: ["Cells"]))
    for edition in editions { ask_for(ann, edition) }
    ids = biology.chapter_ids + editions.map(it => it.chapter(1))
    tabs = [book, tess.open_tab("/"), tess.open_tab("/copies"), ann.open_tab("/mine")]
    since = checkpoint()
    check_names_differ(tabs)
    for id in ids { begin(tess, id) }
    check_names_differ(tabs)
    for id in ids { tess.send(Server.work.finish(id)) }
    check_names_differ(tabs)
    for owed in tess.send(Server.copies.list()) { tess.send(Server.copies.mark_sent(owed.ticket)) }
    check_names_differ(tabs)

    mails = since.outgoing_calls("MAIL ann@example.com").map(it => it.body)
    expect mails.size == 4 and Set.of(mails).size == 4
  })
}
