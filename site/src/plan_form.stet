// Where a teacher gives several of their chapters dates at once.
import editing { Draft }
import widgets/toasts
import ../../src/plans { Plan }
import ./need_forms { DateFields, WeeksField }
import ./preview_dialog { Preview, PreviewDialog }
import ./words

// `on.close` says whether the plan was saved.
pub view PlanDialog(tickets: List<Int>, on.close: Bool) {
  // This keeps what was ticked when the dialog opened, or a withdrawal would shift the later dates.
  var planned = tickets
  var draft = Draft.of(Plan {})
  live preview = Server.plans.preview(@planned, @draft.value() else Plan {})

  <PreviewDialog
    label="Plan chapters"
    accept="Save plan"
    on.cancel={on.close(false)}
    edits={edit @draft}
    key="plan"
    on.submit={
      await Server.plans.save(@planned, form)
      toasts.show("You've planned {words.chapters(@planned.size)}.", kind: :success)
      on.close(true)
    }
  >
    <h2>"Plan {words.chapters(@planned.size)}"</h2>
    <p>"{words.spacing} A blank date leaves each chapter's own."</p>
    <DateFields needed_by={edit @draft.needed_by} can_wait_until={edit @draft.can_wait_until}>
      <WeeksField value={edit @draft.weeks_between}/>
    </DateFields>
    <Preview rows={@preview} failure={@preview.failure}/>
  </PreviewDialog>
}
