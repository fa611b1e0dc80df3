// What the transcriber uses to list and correct a book and its chapters.
import calls
import editing { Draft }
import icons
import router
import widgets/dialog
import ../../src/books { ChapterRow, ListedBook }
import ../../src/chapters { ListedChapter }
import ../../src/work
import ./layout { DialogButtons, Field, IconButton }

pub view NewBookDialog(on.close) {
  <dialog.Dialog aria-label="New book" on.close={on.close()}>
    <form
      on.submit={
        id = await Server.books.add(form)
        router.push("/books/{id}")
      }
    >
      <h2>"New book"</h2>
      <Field label="Title" name="title" required autofocus/>
      <Field label="Publisher and edition" name="edition"/>
      <DialogButtons accept="Add book" on.cancel={on.close()}/>
    </form>
  </dialog.Dialog>
}

pub view BookButtons(book: ListedBook, may_remove: Bool) {
  live decision = calls.deciding_on(book)
  var is_editing = false

  fn remove() {
    question = "Remove {book.details.title} and its chapters?"
    if await dialog.confirm(question, accept: "Remove", is_destructive: true) {
      await Server.books.remove(@decision.seen)
      router.replace("/books")
    }
  }

  <div class="row">
    <button on.click={@is_editing = true}>"Edit book"</button>
    if may_remove {
      <button class="ghost" on.click={await remove()}>"Remove book"</button>
    }
    if @is_editing { <BookEditor book={book} on.close={@is_editing = false}/> }
  </div>
}

view BookEditor(book: ListedBook, on.close) {
  var draft = Draft.of(book.details)

  <dialog.Dialog aria-label="Edit this book" on.close={on.close()}>
    <form
      edits={edit @draft}
      key={book.id}
      on.submit={
        await Server.books.update(book.id, form)
        on.close()
      }
    >
      <h2>"Edit this book"</h2>
      <Field label="Title" value={edit @draft.title} required autofocus/>
      <Field label="Publisher and edition" value={edit @draft.edition}/>
      <DialogButtons accept="Save" on.cancel={on.close()}/>
    </form>
  </dialog.Dialog>
}

// The focus goes back to the title, so that a table of contents can be typed without the mouse.
pub view NewChapterForm(book_id: Text, next_number: Int) {
  // allow(unchecked-edit): it only suggests the next number, and replaces nothing.
  <form
    class="card new-chapter"
    on.submit={
      await Server.chapters.add(book_id, form)
      form.reset()
      Window.focus("chapter-title")
    }
  >
    <Field label="Chapter number" name="number" inputmode="numeric" value="{next_number}" required/>
    <Field label="Chapter title" name="title" id="chapter-title" autocomplete="off" required/>
    <Field label="Page count" name="pages" inputmode="numeric" autocomplete="off" required/>
    <button class="primary">"Add chapter"</button>
  </form>
}

pub view ChapterButtons(row: ChapterRow) {
  live decision = calls.deciding_on(row.chapter)
  live name = "chapter {row.chapter.details.number}"
  var is_editing = false

  fn reopen() {
    detail = "It goes back to being in progress, ahead of the chapters that are waiting. Each teacher who wants it gets an email."
    if await dialog.confirm("Reopen {@name}?", detail: detail, accept: "Reopen") {
      await Server.work.reopen(row.chapter.id)
    }
  }

  fn remove() {
    if await dialog.confirm("Remove {@name}?", accept: "Remove", is_destructive: true) {
      await Server.chapters.remove(@decision.seen)
    }
  }

  <div class="chapter-buttons">
    if row.standing.status is :finished {
      <IconButton label="Reopen {@name}" icon={icons.undo_2} on.click={await reopen()}/>
    }
    if row.may_remove {
      <IconButton label="Remove {@name}" icon={icons.trash} on.click={await remove()}/>
    }
    <IconButton label="Edit {@name}" icon={icons.pencil} on.click={@is_editing = true}/>
  </div>
  if @is_editing {
    <ChapterEditor chapter={row.chapter} on.close={@is_editing = false}/>
  }
}

view ChapterEditor(chapter: ListedChapter, on.close) {
  var draft = Draft.of(chapter.details)

  <dialog.Dialog aria-label="Edit this chapter" on.close={on.close()}>
    <form
      edits={edit @draft}
      key={chapter.id}
      on.submit={
        await Server.chapters.update(chapter.id, form)
        on.close()
      }
    >
      <h2>"Edit this chapter"</h2>
      <Field label="Number" inputmode="numeric" value={edit @draft.number} required/>
      <Field label="Title" value={edit @draft.title} required autofocus/>
      <Field label="Number of pages" inputmode="numeric" value={edit @draft.pages} required/>
      <DialogButtons accept="Save" on.cancel={on.close()}/>
    </form>
  </dialog.Dialog>
}
