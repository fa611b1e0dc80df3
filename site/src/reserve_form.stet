// Where a teacher reserves the chapters that they've ticked.
import widgets/toasts
import ../../src/books { BookPage }
import ./words
import ../../src/requests

pub view ReserveForm(page: BookPage, edit ticked: List<Text>) {
  live open_rows = page.chapters.filter(row => not row.is_mine)
  live chosen = @open_rows.map(row => row.chapter).filter(chapter => @ticked.has(chapter.id))
  live chosen_ids = @chosen.map(chapter => chapter.id)

  <form
    class="card reserve"
    aria-label="Reserve chapters"
    on.submit={
      count = @chosen.size
      await Server.requests.reserve(page.book.id, @chosen_ids)
      @ticked.clear()
      toasts.show("You've reserved {words.chapters(count)}.", kind: :success)
    }
  >
    <div role="status">
      if @open_rows.is_empty() {
        <h2>"You've reserved every chapter"</h2>
      } else if @chosen.is_empty() {
        <h2>"Tick the chapters that you need"</h2>
        <p class="muted">"If another teacher has asked for one, you share their place."</p>
      } else {
        <h2>{words.book_size(@chosen.size, @chosen.sum(it => Int(it.details.pages)))}</h2>
      }
    </div>
    <div class="row">
      if @chosen.size < @open_rows.size {
        <button type="button" on.click={@ticked = @open_rows.map(row => row.chapter.id)}>
          "Tick all"
        </button>
      } else if not @chosen.is_empty() {
        <button type="button" on.click={@ticked.clear()}>"Untick all"</button>
      }
      <button class="primary" disabled={@chosen.is_empty()}>"Reserve"</button>
    </div>
  </form>
}
