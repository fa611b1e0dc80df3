// One chapter's place in the line.
import ../../src/line { ChapterName, Place }
import ./words

pub view PlaceRow(place: Place) {
  <li class="place" class.mine={place.is_mine}>
    <span class="position">"{place.position}"</span>
    <div class="what">
      <h3>{words.chapter_title(place.name)}</h3>
      <p class="muted"><BookLink name={place.name}/>" · {words.pages(place.pages)}"</p>
    </div>
    <div class="who">
      if place.requesters.is_empty() {
        <span class="badge wanted" class.primary={place.is_mine}>
          {words.wanted_by(place.teacher_count, place.is_mine)}
        </span>
      }
      for i, requester in place.requesters key i { <p class="requester">{requester.name}</p> }
    </div>
  </li>
}

// A chapter and its book, in a table.
pub view ChapterCell(name: ChapterName) {
  <strong>{words.chapter_title(name)}</strong>
  <small class="muted"><BookLink name={name}/></small>
}

view BookLink(name: ChapterName) {
  <a class="book-link" href="/books/{name.book_id}">{words.book_title(name)}</a>
}
