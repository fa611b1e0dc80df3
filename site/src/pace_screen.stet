// Where the transcriber says how much she can do.
import editing { Draft }
import locale
import widgets/dialog
import widgets/toasts
import ../../src/pace { PlannedWeek }
import ./layout { DialogButtons, Field, Shell }
import ./words

view PaceScreen() at "/pace" in Shell {
  live usual = await Server.pace.usual()
  live weeks = await Server.pace.weeks()
  var draft = Draft.of(@usual)

  <title>"Your pace"</title>
  <header>
    <hgroup>
      <h1>"Your pace"</h1>
      <p>"Every teacher's dates follow from this, spread evenly from Monday to Friday."</p>
    </hgroup>
  </header>
  <form
    class="card short-form"
    edits={edit @draft}
    key={1}
    on.submit={
      await Server.pace.set_usual(form)
      toasts.show("Saved. Everyone's dates have been updated.", kind: :success)
    }
  >
    <Field label="Pages in a usual week" inputmode="numeric" value={edit @draft} required/>
    <button class="primary">"Save"</button>
  </form>
  if @usual is some(pages) {
    <section>
      <h2>"Holidays and short weeks"</h2>
      <p class="muted">"Choose a week to give it a different number of pages."</p>
      <ul class="planned-weeks">
        for week in @weeks { <WeekTile week={week} usual={pages}/> }
      </ul>
    </section>
  }
}

view WeekTile(week: PlannedWeek, usual: Int) {
  live amount = if week.pages == 0 { "Week off" } else { words.pages(week.pages else usual) }
  var is_editing = false

  <li>
    <button
      class="plain planned-week"
      class.unusual={week.pages is not none}
      aria-label="{words.week(week.monday)}: {@amount}"
      on.click={@is_editing = true}
    >
      <span>{locale.date(week.monday, :month_and_day)}</span>
      <strong>{@amount}</strong>
    </button>
    if @is_editing {
      <WeekEditor week={week} usual={usual} on.close={@is_editing = false}/>
    }
  </li>
}

view WeekEditor(week: PlannedWeek, usual: Int, on.close) {
  var draft = Draft.of(week.pages)

  <dialog.Dialog aria-label="Plan this week" on.close={on.close()}>
    <form
      edits={edit @draft}
      key={week.monday}
      on.submit={
        await Server.pace.set_week(week.monday, form)
        on.close()
      }
    >
      <h2>{words.week(week.monday)}</h2>
      <Field label="Pages that week" inputmode="numeric" value={edit @draft} autofocus/>
      <p class="muted">"Enter 0 for a week off, or leave it blank for your usual {usual}."</p>
      <DialogButtons accept="Save this week" on.cancel={on.close()}/>
    </form>
  </dialog.Dialog>
}
