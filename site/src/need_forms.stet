// The dates and the note that a teacher can add to a request.
import editing { Draft }
import icons
import time { Date }
import widgets/dialog
import ../../src/needs { NeedDetails }
import ../../src/reservations { Reservation }
import ./layout { DialogButtons, Field, IconButton }
import ./words

// `children` goes beside the dates.
pub view DateFields(
  edit needed_by: Draft<Date?>,
  edit can_wait_until: Draft<Date?>,
  children: view(),
) {
  <div class="dates">
    <Field label="Needed by" type="date" value={edit @needed_by}/>
    <Field label="Can wait until" type="date" value={edit @can_wait_until}/>
    children()
  </div>
  <p class="muted">
    "A needed-by date doesn't move you up, but you'll see if it's at risk. To let others go first, give a Monday that you can wait until. You keep your seniority."
  </p>
}

pub view WeeksField(...select) {
  <div>
    <label>
      "Weeks between chapters"
      <select ...>
        for count in 0..=8 { <option value="{count}">"{count}"</option> }
      </select>
    </label>
  </div>
}

// A note may name a student, so it isn't left on a school's shared computer.
pub view NeedFields(edit need: Draft<NeedDetails>, children: view()) {
  <DateFields needed_by={edit @need.needed_by} can_wait_until={edit @need.can_wait_until}>
    children()
  </DateFields>
  <Field
    label="Note for the transcriber"
    value={edit @need.note}
    autocomplete="off"
    data-never-store=""
  />
  <p class="muted">"All are optional, and other teachers aren't shown them."</p>
}

pub view EditNeedButton(reservation: Reservation) {
  var is_editing = false

  <IconButton
    label="Edit {words.short_name(reservation.name)}"
    icon={icons.pencil}
    on.click={@is_editing = true}
  />
  if @is_editing {
    <NeedEditor reservation={reservation} on.close={@is_editing = false}/>
  }
}

view NeedEditor(reservation: Reservation, on.close) {
  var draft = Draft.of(reservation.need)

  <dialog.Dialog aria-label="Your dates and note" on.close={on.close()}>
    <form
      edits={edit @draft}
      key={reservation.withdrawal.ticket}
      on.submit={
        await Server.needs.update(reservation.withdrawal.ticket, form)
        on.close()
      }
    >
      <h2>{words.short_name(reservation.name)}</h2>
      <NeedFields need={edit @draft}/>
      <DialogButtons accept="Save" on.cancel={on.close()}/>
    </form>
  </dialog.Dialog>
}
