// The waiting line, which is everyone's first screen.
import locale
import time { Date }
import ../../src/account
import ../../src/line { Line }
import ./layout { Shell }
import ./place_row { PlaceRow }
import ./words

view LineScreen() at "/" in Shell {
  live me = await Server.account.me()
  live whole = await Server.line.whole()

  <title>"The line"</title>
  <header>
    <hgroup>
      <h1>"The line"</h1>
      <p>"Each chapter has one place, set by its earliest request, unless that can wait."</p>
    </hgroup>
    if not @me.is_transcriber {
      <a class="button primary" href="/books">"Reserve chapters"</a>
    }
  </header>
  if @me.is_transcriber and @whole.pace is none {
    <p class="alert warning">
      <span><a href="/pace">"Set your pace"</a>", so that teachers can see their dates."</span>
    </p>
  }
  <LineFigures whole={@whole}/>
  if @whole.places.is_empty() {
    <p class="empty">"Nobody is waiting. The next chapter to be reserved goes first."</p>
  } else {
    <Places whole={@whole} is_transcriber={@me.is_transcriber}/>
    <p class="muted">
      "Each chapter is under the week that it should be ready. These are estimates."
    </p>
  }
}

view LineFigures(whole: Line) {
  <dl class="stats">
    <div id="in-line">
      <dt>"In line"</dt>
      <dd>{words.chapters(whole.places.size)}</dd>
      <dd>"{words.pages(whole.places.sum(place => place.pages - place.pages_done))} to go"</dd>
    </div>
    <div id="pace">
      <dt>"Usual pace"</dt>
      <dd>{whole.pace.map(pages => "{words.pages(pages)} a week") else "Not set yet"}</dd>
      if not whole.weeks_off.is_empty() { <dd>{weeks_off(whole.weeks_off)}</dd> }
    </div>
    if whole.places.last() is some(last) {
      <div id="clear">
        <dt>"All done by"</dt>
        <dd>{words.week(last.standing.ready_week)}</dd>
      </div>
    }
  </dl>
}

fn weeks_off(mondays: [Date]) -> Text {
  days = locale.list(mondays.map(monday => locale.date(monday, :month_and_day)))
  "Off in the {if mondays.size == 1 { "week" } else { "weeks" }} of {days}"
}

// This is one list, and not one for each week, so that a row keeps its typing, its focus and any
// open question when its week changes.
view Places(whole: Line, is_transcriber: Bool) {
  // When a button goes, the nearest element with a tabindex gets the focus.
  <ol class="line" tabindex="-1">
    for i, place in whole.places key place.turn.chapter_id {
      week = place.standing.ready_week
      <li>
        if i == 0 or whole.places[i - 1].standing.ready_week != week {
          <WeekHeader week={week} this_week={whole.this_week}/>
        }
        <PlaceRow place={place} is_transcriber={is_transcriber}/>
      </li>
    }
  </ol>
}

view WeekHeader(week: Date?, this_week: Date) {
  <header class="week">
    <h2>{words.week(week)}</h2>
    if week is some(monday) { <p class="muted">{words.weeks_away(monday, this_week)}</p> }
  </header>
}
