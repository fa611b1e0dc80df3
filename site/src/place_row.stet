// One chapter's place in the line.
import ../../src/line { ChapterName, Place }
import ../../src/schedule { Standing }
import ./words
import ./work_controls { StartButton, WorkControls }

pub view PlaceRow(place: Place, is_transcriber: Bool) {
  live is_started = place.standing.status is :started

  <li class="place" class.mine={place.is_mine}>
    <span class="position">"{place.standing.position else 0}"</span>
    <div class="what">
      <h3>{words.chapter_title(place.name)}</h3>
      <p class="muted"><BookLink name={place.name}/>" · {words.pages(place.pages)}"</p>
      if @is_started { <Progress place={place}/> }
    </div>
    <div class="who">
      if place.requesters.is_empty() {
        <span class="badge wanted" class.primary={place.is_mine}>
          {words.wanted_by(place.teacher_count, place.is_mine)}
        </span>
      }
      for i, requester in place.requesters key i { <p class="requester">{requester.name}</p> }
    </div>
    if is_transcriber {
      if @is_started {
        <WorkControls place={place} pages_done={place.pages_done}/>
      } else {
        <StartButton place={place}/>
      }
    }
  </li>
}

view Progress(place: Place) {
  <p class="progress">
    <StandingBadge standing={place.standing}/>
    if place.pages_done > 0 {
      <progress aria-hidden="true" value={place.pages_done} max={place.pages}></progress>
      <span>"{place.pages_done} of {place.pages} pages done"</span>
    }
  </p>
}

pub view StandingBadge(standing: Standing) {
  match standing.status {
    :unreserved => <span class="muted">"Not in line"</span>
    :waiting => "Place {standing.position else 0}"
    :started => <span class="badge warning">"In progress"</span>
    :finished => <span class="badge success">"Finished"</span>
  }
}

// A chapter and its book, in a table.
pub view ChapterCell(name: ChapterName) {
  <strong>{words.chapter_title(name)}</strong>
  <small class="muted"><BookLink name={name}/></small>
}

view BookLink(name: ChapterName) {
  <a class="book-link" href="/books/{name.book_id}">{words.book_title(name)}</a>
}

pub view ReadyWeek(standing: Standing) {
  match standing.status {
    :unreserved => {}
    :waiting | :started => "{words.week(standing.ready_week)}"
    :finished => "Now"
  }
}
