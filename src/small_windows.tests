// A zoomed screen is a small window. These scenes measure the page, so they run in Chromium.
import test_tabs { BoundingBox, BrowserTab, css, open_blank_tab, role }
import server/scenarios { TestClient, wait }
import ./main { play }
import ./reservations
import ./scenes/desk { set_pace }
import ./scenes/listing { SceneBook, list_book, open_book }
import ./scenes/teachers { ask_for }
import ./scenes/users { joined, signed_in, transcriber }

with scenarios, test_tabs

// Ann, and the book.
fn book_of_18(title: Str = "Biology") -> (TestClient, SceneBook) {
  tess = transcriber()
  set_pace(tess, 50)
  (joined("Ann"), list_book(tess, title, List.filled(18, 25)))
}

fn scroll_halfway(tab: BrowserTab, height: Int) {
  list = tab.bounding_box(css("tbody"))
  tab.scroll_by(css(".shell"), 0, list.y + list.height / 2.0 - F64(height) / 2.0)
  wait(1s)
}

// How many of the window's rows of pixels are behind any of these.
fn height_behind(boxes: [BoundingBox], height: Int) -> Int {
  List
    .filled_by(height, y => F64(y) + 0.5)
    .count(y => boxes.any(it => it.y <= y < it.y + it.height))
}

// The same for whatever doesn't move as she scrolls, halfway down the list.
fn height_that_stays_put(tab: BrowserTab, height: Int) -> Int {
  everything = css(".shell *:not(svg *)")
  scroll_halfway(tab, height)
  before = tab.bounding_boxes(everything)
  tab.scroll_by(css(".shell"), 0, 20)
  wait(1s)
  after = tab.bounding_boxes(everything)
  still = List.filled_by(before.size, at => at).filter(at => before[at] == after[at])
  height_behind(still.map(at => before[at]), height)
}

fn tick_three(tab: BrowserTab, height: Int, labels: [Str]) {
  for label in labels {
    expect height_that_stays_put(tab, height) <= height / 2
    tab.click(role(:checkbox, label))
    expect tab.is_checked(role(:checkbox, label))
  }
}

test "at 300% zoom, a teacher can read a book's chapters, tick them and reserve them" {
  set_time_limit(5m)
  (width, height) = each((427, 233), (320, 256), (640, 350))
  play(() => {
    (ann, _) = book_of_18()
    tab = open_book(ann, "Biology")
    tab.resize(width, height)
    tick_three(tab, height, ["1. Biology 1", "9. Biology 9", "18. Biology 18"])
    tab.click("Reserve")
    tab.type("Note for the transcriber", "For Mia")
    tab.click("Reserve 3 chapters")
    expect ann.send(Server.reservations.mine()).map(it => it.name.number) == [1, 9, 18]
    tab.click("My chapters")
    expect tab.address() == "/mine"
  })
}

test "at 300% zoom, a teacher can read her own chapters, and plan or switch them" {
  set_time_limit(5m)
  (width, height) = each((427, 233), (320, 256), (640, 350))
  play(() => {
    (ann, biology) = book_of_18()
    ask_for(ann, biology)
    _ = list_book(signed_in("Tess"), "Botany", List.filled(18, 25))
    tab = ann.open_tab("/mine")
    tab.resize(width, height)
    tick_three(tab, height, [
      "Plan Biology, chapter 1",
      "Plan Biology, chapter 9",
      "Plan Biology, chapter 18",
    ])
    tab.click("Plan dates")
    tab.type("Needed by", "2027-04-02")
    tab.click("Save plan")
    expect tab.is_visible("You've planned 3 chapters.")

    tab.click("Tick all")
    tab.click("Switch book")
    tab.type("Switch to", "Bot")
    tab.click(role(:option, "Botany"))
    tab.click("Switch 18 chapters")
    expect ann.send(Server.reservations.mine()).all(it => it.name.book == "Botany")
  })
}

test "on a desktop and a phone, both screens' bars are in view halfway down the list" {
  set_time_limit(5m)
  width = each(1280, 390)
  play(() => {
    (ann, _) = book_of_18()
    tab = open_book(ann, "Biology")
    tab.resize(width, 800)
    check_bar_is_in_view(tab)
    tab.click("Tick all")
    check_bar_is_in_view(tab)
    tab.click("Reserve")
    tab.click("Reserve 18 chapters")
    tab.visit("/mine")
    check_bar_is_in_view(tab)
    tab.click("Tick all")
    check_bar_is_in_view(tab)
  })
}

fn check_bar_is_in_view(tab: BrowserTab) {
  scroll_halfway(tab, 800)
  bar = tab.bounding_box(css(".tick-bar"))
  expect 400.0 < bar.y and bar.y + bar.height <= 800.0
  expect not bar.overlaps(tab.bounding_box(css(".shell nav")))
}

// ## Any window, and every control

test "what stays put covers at most half of any window, however long the book's name is" {
  set_time_limit(10m)
  screen = each("book", "mine")
  has_touch = each(false, true)  // A touch screen gets taller buttons.
  play(() => {
    (ann, biology) = book_of_18("A Very Long Name ".repeat(8))
    if screen == "mine" { ask_for(ann, biology) }

    if has_touch { open_blank_tab(browser: "hers").add_touch_screen() }
    address: Text = if screen == "mine" { "/mine" } else { "/books/{biology.id}" }
    tab = ann.open_tab(address, browser: "hers")
    for is_ticked in [false, true] {
      if is_ticked { tab.click(css("tbody tr:first-child input")) }
      for width in [320, 427, 767, 831, 832, 1280] {
        for height in [233, 300, 447, 448, 550, 639, 640, 700] {
          tab.resize(width, height)
          expect height_that_stays_put(tab, height) <= height / 2
        }
      }
    }
  })
}

test "in the smallest windows, she can reach every checkbox, button and link" {
  set_time_limit(10m)
  (width, height) = each((427, 233), (320, 256))
  play(() => {
    (ann, biology) = book_of_18()
    ask_for(ann, biology, [1, 2, 3, 4, 5, 6, 7, 8, 9])
    for address in ["/books/{biology.id}", "/mine"] {
      tab = ann.open_tab(address)
      tab.resize(width, height)
      tab.click("Tick all")
      expect not tab.overflows_horizontally(css("html"))

      // The keyboard goes through them all, and each has to come into view, with nothing over it.
      tab.focus(css(".brand"))
      controls = ".shell :is(a, button, input):not(:disabled)"
      for _ in 1..tab.bounding_boxes(css(controls)).size {
        tab.press("tab")
        if tab.count(css("{controls}:focus")) == 0 { tab.press("tab") }  // That was the table.
        box = tab.bounding_box(css(":focus"))
        expect 0.0 <= box.y and box.y + box.height <= F64(height)
        tab.point_at(css(":focus"), box.width / 2.0, box.height / 2.0)
      }

      expect tab.is_focused(css(".tick-bar .primary"))
    }
  })
}
