// One chapter's place in the line.
import icons { Icon }
import locale
import ../../src/line { Place }
import ./cells { BookLink, LeftBadge, StandingBadge }
import ./words
import ./work_controls { StartButton, WorkControls }

pub view PlaceRow(place: Place, is_transcriber: Bool) {
  live is_started = place.standing.status is :started

  <div class="place" class.mine={place.is_mine} tabindex="-1">
    <span class="position">
      <span class="sr-only">"Place "</span>"{place.standing.position else 0}"
    </span>
    <div class="what">
      <h3>{words.chapter_title(place.name)}</h3>
      <p class="muted"><BookLink name={place.name}/>" · {words.pages(place.pages)}"</p>
      if @is_started { <Progress place={place}/> }
      if not place.requesters.is_empty() { <Requesters place={place}/> }
      if place.teacher_count == 0 {
        <p class="muted">"Everyone who wanted this has withdrawn or left."</p>
      }
    </div>
    if not is_transcriber {
      <span class="badge wanted" class.primary={place.is_mine}>
        {words.wanted_by(place.teacher_count, place.is_mine)}
      </span>
    } else if @is_started {
      <WorkControls place={place} pages_done={place.pages_done}/>
    } else {
      <StartButton place={place}/>
    }
  </div>
}

view Requesters(place: Place) {
  <ul class="requesters" aria-label="Wanted by">
    for i, requester in place.requesters key i {
      <li>
        <Icon name={icons.user}/>
        <span class="requester">{requester.name}</span>
        <span class="email">{requester.email}</span>
        if requester.has_left { <LeftBadge/> }
        if requester.need.needed_by is some(day) {
          <span class="need">"by {locale.date(day)}"</span>
        }
        if requester.may_be_late { <span class="badge danger">"May be late"</span> }
        if requester.waits_until is some(monday) {
          <span class="need wait">{words.can_wait(monday)}</span>
        }
        if not requester.need.note.is_blank() {
          <span class="need">"“{requester.need.note}”"</span>
        }
      </li>
    }
  </ul>
}

view Progress(place: Place) {
  <p class="progress">
    <StandingBadge standing={place.standing}/>
    if place.pages_done > 0 {
      <progress aria-hidden="true" value={place.pages_done} max={place.pages}></progress>
      <span>"{place.pages_done} of {place.pages} pages done"</span>
    }
  </p>
}
