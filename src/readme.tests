// Follows the example in README.md, a press at a time.
import test_tabs { BrowserTab, css, open_tab }
import server/scenarios { Checkpoint, checkpoint }
import ./main { play }
import ./scenes/mailbox { mailed_code }
import ./scenes/users { sign_in_by_form }

with scenarios, test_tabs

fn click_each(tab: BrowserTab, labels: [Str]) {
  for label in labels { tab.click(label) }
}

fn accept_invitation(tab: BrowserTab, name: Str, since: Checkpoint) {
  tab.visit("/reset#{mailed_code(name, since)}")
  tab.type("Password", "a-long-password")
  click_each(tab, ["Set password", "Sign in with it"])
  sign_in_by_form(tab, name, "a-long-password")
}

test "from an empty server, two teachers share a chapter, which falls back when the first withdraws" {
  play(() => {
    (tab, since) = (open_tab("/"), checkpoint())
    sign_in_by_form(tab, "admin", "a-password")
    tab.click("Pace")
    tab.type("Pages in a usual week", "25")
    click_each(tab, ["Save", "Books", "Add a book"])
    tab.type("Title", "Biology")
    tab.click("Add book")
    for title in ["Cells", "Genes"] {
      tab.type("Chapter title", title)
      tab.type("Page count", "25")
      tab.click("Add chapter")
    }

    tab.click("People")
    for name in ["Ann", "Bo"] {
      tab.type("Their name", name)
      tab.type("Their email", "{name.lower_ascii()}@example.com")
      tab.click("Invite")
    }

    accept_invitation(tab, "ann", since)
    click_each(tab, ["Books", "Biology", "1. Cells", "Reserve", "Reserve 1 chapter"])
    accept_invitation(tab, "bo", since)
    click_each(tab, ["Books", "Biology", "2. Genes", "Reserve", "Reserve 1 chapter"])
    click_each(tab, ["1. Cells", "Reserve", "Reserve 1 chapter", "The line"])
    expect tab.texts(css(".place h3, .place .wanted"))
      == ["Chapter 1: Cells", "You and 1 other", "Chapter 2: Genes", "You"]

    tab.click("Sign out")
    sign_in_by_form(tab, "ann", "a-long-password")
    click_each(tab, ["My chapters", "Withdraw Biology, chapter 1"])
    expect tab.has_text(css("dialog"), "Your request gave it its place, so it may fall back.")
    click_each(tab, ["Withdraw", "The line"])
    expect tab.texts(css(".place h3")) == ["Chapter 2: Genes", "Chapter 1: Cells"]
  })
}
