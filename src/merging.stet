// How requests become places in the line.
import ./state { State }

// The ids of the chapters in the line. Those in progress come first, in the order that they were
// started, so no withdrawal can move them.
pub fn line_up(db: State) -> List<Text> {
  started = db.chapters.all_by(it => it.started).keys()
  wanted = db.requests.all().values().map(request => request.chapter_id)
  merge(started + wanted.filter(id => db.chapters.get(id)?.stage is some(:waiting)))
}

// `wanted` has the chapter of each remaining request, the most senior first. Returns each of those
// chapters once, in the order of their earliest requests.
pub fn merge(wanted: [Text]) -> List<Text> {
  claim every id: Text { result.has(id) == wanted.has(id) }
  claim every i in 0..result.size {
    every j in 0..i { result[j] != result[i] }
  }

  // A chapter is only ahead of another if it was asked for before every request for that one.
  claim every i in 0..result.size {
    every j in 0..i {
      every at in 0..wanted.size {
        if wanted[at] == result[i] { wanted[..at].has(result[j]) }
      }
    }
  }

  var line = List<Text>(), placed = Set<Text>()
  for id in wanted {
    if not placed.has(id) {
      placed.add(id)
      line.push(id)
    }
  }

  line
}
