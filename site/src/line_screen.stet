// The waiting line, which is everyone's first screen.
import ../../src/account
import ../../src/line { Line }
import ./layout { Shell }
import ./place_row { PlaceRow }
import ./words

view LineScreen() at "/" in Shell {
  live me = await Server.account.me()
  live whole = await Server.line.whole()

  <title>"The line"</title>
  <header>
    <hgroup>
      <h1>"The line"</h1>
      <p>"Each chapter has one place, set by the earliest request that still stands."</p>
    </hgroup>
    if not @me.is_transcriber {
      <a class="button primary" href="/books">"Reserve chapters"</a>
    }
  </header>
  <LineFigures whole={@whole}/>
  if @whole.places.is_empty() {
    <p class="empty">"Nobody is waiting. The next chapter to be reserved goes first."</p>
  } else {
    <ol class="line places">
      for place in @whole.places key place.turn.chapter_id {
        <PlaceRow place={place} is_transcriber={@me.is_transcriber}/>
      }
    </ol>
  }
}

view LineFigures(whole: Line) {
  <dl class="stats">
    <div id="in-line">
      <dt>"In line"</dt>
      <dd>{words.chapters(whole.places.size)}</dd>
      <dd>"{words.pages(whole.places.sum(place => place.pages - place.pages_done))} to go"</dd>
    </div>
  </dl>
}
