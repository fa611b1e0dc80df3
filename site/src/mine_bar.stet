// The bar under My chapters, which plans or switches the ticked ones.
import ../../src/reservations { Reservation }
import ./plan_form { PlanDialog }
import ./switch_form { SwitchDialog }
import ./tick_bar { TickBar }
import ./words

// `ticked` has the tickets of a teacher's requests. Any whose chapter is finished no longer counts.
pub fn chosen_among(mine: [Reservation], ticked: [Int]) -> List<Reservation> {
  mine.filter(it => it.standing.status is not :finished and ticked.has(it.withdrawal.ticket))
}

pub view MineBar(
  mine: List<Reservation>,
  chosen: List<Reservation>,
  may_switch: Bool,
  edit ticked: List<Int>,
) {
  live unfinished = mine.filter(it => it.standing.status is not :finished)
  live book_id = chosen.first()?.name.book_id else @unfinished.first()?.name.book_id
  live in_book = @unfinished.filter(it => it.name.book_id == @book_id)
  live is_book_known = not chosen.is_empty() or @in_book.size == @unfinished.size
  var is_planning = false
  var is_switching = false

  if not @unfinished.is_empty() {
    <TickBar
      offers_tick_all={@is_book_known and chosen.size < @in_book.size}
      offers_untick_all={not chosen.is_empty()}
      on.tick_all={@ticked = @in_book.map(it => it.withdrawal.ticket)}
      on.untick_all={@ticked.clear()}
    >
      view summary() {
        if chosen.first() is some(first) {
          <h2>"{words.chapters(chosen.size)} of {words.book_title(first.name)}"</h2>
        } else {
          <h2>
            "Tick chapters of one book to {if may_switch { "plan or switch" } else { "plan" }} them"
          </h2>
        }
      }
      if may_switch {
        <button disabled={chosen.is_empty()} on.click={@is_switching = true}>"Switch book"</button>
      }
      <button class="primary" disabled={chosen.is_empty()} on.click={@is_planning = true}>
        "Plan dates"
      </button>
    </TickBar>
  }
  if @is_planning {
    <PlanDialog
      tickets={chosen.map(it => it.withdrawal.ticket)}
      on.close={
        @is_planning = false
        if value { @ticked.clear() }
      }
    />
  }
  if @is_switching {
    <SwitchDialog
      chosen={chosen}
      on.close={
        @is_switching = false
        if value { @ticked.clear() }
      }
    />
  }
}
