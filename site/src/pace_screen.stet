// Where the transcriber says how much she can do.
import editing { Draft }
import widgets/toasts
import ../../src/pace
import ./layout { Field, Shell }

view PaceScreen() at "/pace" in Shell {
  live usual = await Server.pace.usual()
  var draft = Draft.of(@usual)

  <title>"Your pace"</title>
  <header>
    <hgroup>
      <h1>"Your pace"</h1>
      <p>"Every teacher's dates follow from this, spread evenly from Monday to Friday."</p>
    </hgroup>
  </header>
  <form
    class="card short-form"
    edits={edit @draft}
    key={1}
    on.submit={
      await Server.pace.set_usual(form)
      toasts.show("Saved. Everyone's dates have been updated.", kind: :success)
    }
  >
    <Field label="Pages in a usual week" inputmode="numeric" value={edit @draft} required/>
    <button class="primary">"Save"</button>
  </form>
}
