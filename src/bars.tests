// What the bar says and offers, on a book's screen and under My chapters.
import test_tabs { BrowserTab, css }
import server/scenarios
import ./main { play }
import ./scenes/listing { open_book }
import ./scenes/starts { Cast }

with scenarios, test_tabs

fn words_on_bar(tab: BrowserTab) -> List<Text> { tab.texts(css(".tick-bar :is(h2, p)")) }

fn buttons_on_bar(tab: BrowserTab) -> List<Text> { tab.texts(css(".tick-bar button")) }

test "a teacher who has reserved the whole book has nothing to press" {
  play(() => {
    tab = open_book(Cast().ann, "Biology")
    expect words_on_bar(tab) == ["You've reserved every chapter"]
    expect buttons_on_bar(tab) == ["Reserve"] and tab.is_disabled("Reserve")
  })
}

test "a book's bar offers Tick all until all are ticked, and only then Untick all" {
  play(() => {
    tab = open_book(Cast().cy, "Biology")
    tab.click("1. Life")
    expect words_on_bar(tab)
      == ["1 chapter · 25 pages", "Reserve now, and expect it all by the week of Mar 1, 2027."]
    expect buttons_on_bar(tab) == ["Tick all", "Reserve"]
    tab.click("Tick all")
    expect words_on_bar(tab)
      == ["3 chapters · 75 pages", "Reserve now, and expect it all by the week of Mar 8, 2027."]
    expect buttons_on_bar(tab) == ["Untick all", "Reserve"]
    tab.click("Untick all")
    expect buttons_on_bar(tab) == ["Tick all", "Reserve"] and tab.is_disabled("Reserve")
  })
}

test "the bar under My chapters offers both, once some are ticked" {
  play(() => {
    tab = Cast().ann.open_tab("/mine")
    expect words_on_bar(tab) == ["Tick chapters of one book to plan or switch them"]
    expect buttons_on_bar(tab) == ["Tick all", "Switch book", "Plan dates"]
    tab.click("Plan Biology (3rd), chapter 1")
    expect words_on_bar(tab) == ["1 chapter of Biology (3rd)"]
    expect buttons_on_bar(tab) == ["Tick all", "Untick all", "Switch book", "Plan dates"]
    tab.click("Tick all")
    expect buttons_on_bar(tab) == ["Untick all", "Switch book", "Plan dates"]
  })
}
