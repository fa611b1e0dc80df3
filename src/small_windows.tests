// A zoomed screen is a small window. These scenes measure the page, so they run in Chromium.
import test_tabs { BrowserTab, css, role }
import server/scenarios { TestClient, wait }
import ./account { joined }
import ./books { transcriber }
import ./chapters { list_book, open_book }
import ./main { play }
import ./needs { no_need }
import ./pace { set_pace }
import ./requests { first_book }
import ./reservations

with scenarios, test_tabs

// Ann, and the ids of the book's chapters.
fn book_of_18() -> (TestClient, List<Text>) {
  tess = transcriber()
  set_pace(tess, 50)
  (joined("Ann"), list_book(tess, "Biology", List.filled(18, 25)))
}

fn scroll_halfway(tab: BrowserTab, height: Int) {
  list = tab.bounding_box(css("tbody"))
  tab.scroll_by(css(".shell"), 0, list.y + list.height / 2.0 - F64(height) / 2.0)
  wait(1s)
}

// How many of the window's rows of pixels are behind the header, the links or the bar.
fn height_behind_bars(tab: BrowserTab, height: Int) -> Int {
  bars = tab.bounding_boxes(css(".shell > header, .shell nav, .reserve"))
  List.filled_by(height, y => F64(y) + 0.5).count(y => bars.any(it => it.y <= y < it.y + it.height))
}

fn tick_three(tab: BrowserTab, height: Int, labels: [Str]) {
  for label in labels {
    scroll_halfway(tab, height)
    expect height_behind_bars(tab, height) <= height / 2
    tab.click(role(:checkbox, label))
    expect tab.is_checked(role(:checkbox, label))
  }
}

test "at 300% zoom, a teacher can read a book's chapters, tick them and reserve them" {
  set_time_limit(5m)
  (width, height) = each((427, 233), (320, 256), (640, 350))
  play(() => {
    (ann, _) = book_of_18()
    tab = open_book(ann, "Biology")
    tab.resize(width, height)
    tick_three(tab, height, ["1. Biology 1", "9. Biology 9", "18. Biology 18"])
    tab.click("Reserve")
    tab.type("Note for the transcriber", "For Mia")
    tab.click("Reserve 3 chapters")
    expect ann.send(Server.reservations.mine()).map(it => it.name.number) == [1, 9, 18]
    tab.click("My chapters")
    expect tab.address() == "/mine"
  })
}

test "at 300% zoom, a teacher can read her own chapters, and plan or switch them" {
  set_time_limit(5m)
  (width, height) = each((427, 233), (320, 256), (640, 350))
  play(() => {
    (ann, ids) = book_of_18()
    ann.send(Server.requests.reserve(first_book(ann), ids, no_need))
    _ = list_book(account.signed_in("Tess"), "Botany", List.filled(18, 25))
    tab = ann.open_tab("/mine")
    tab.resize(width, height)
    tick_three(tab, height, [
      "Plan Biology, chapter 1",
      "Plan Biology, chapter 9",
      "Plan Biology, chapter 18",
    ])
    tab.click("Plan dates")
    tab.type("Needed by", "2027-04-02")
    tab.click("Save plan")
    expect tab.is_visible("You've planned 3 chapters.")

    tab.click("Tick all")
    tab.click("Switch book")
    tab.type("Switch to", "Bot")
    tab.click(role(:option, "Botany"))
    tab.click("Switch 18 chapters")
    expect ann.send(Server.reservations.mine()).all(it => it.name.book == "Botany")
  })
}

test "on a desktop and a phone, both screens' bars are in view halfway down the list" {
  set_time_limit(5m)
  width = each(1280, 390)
  play(() => {
    (ann, _) = book_of_18()
    tab = open_book(ann, "Biology")
    tab.resize(width, 800)
    check_bar_is_in_view(tab)
    tab.click("Tick all")
    check_bar_is_in_view(tab)
    tab.click("Reserve")
    tab.click("Reserve 18 chapters")
    tab.visit("/mine")
    check_bar_is_in_view(tab)
    tab.click("Tick all")
    check_bar_is_in_view(tab)
  })
}

fn check_bar_is_in_view(tab: BrowserTab) {
  scroll_halfway(tab, 800)
  bar = tab.bounding_box(css(".reserve"))
  expect 400.0 < bar.y and bar.y + bar.height <= 800.0
  expect not bar.overlaps(tab.bounding_box(css(".shell nav")))
}
