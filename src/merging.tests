// Few chapters, so that generated requests often share one.
type Wanted = a | b | c | d

fn names(chapters: [Wanted]) -> List<Text> { chapters.map(it => Text(it.name)) }

expect merge([]).is_empty()
expect merge(["genes", "cells", "genes", "plants", "cells"]) == ["genes", "cells", "plants"]

test "a new request never moves a chapter" (earlier: List<Wanted>, newest: Wanted) {
  (before, after) = (merge(names(earlier)), merge(names(earlier + [newest])))
  expect after[..before.size] == before[..]
}

test "a withdrawal never delays another chapter, or advances its own" (
  senior: List<Wanted>,
  withdrawn: Wanted,
  junior: List<Wanted>,
) {
  before = merge(names(senior + [withdrawn] + junior))
  for position, id in merge(names(senior + junior)) {
    was = before.find(id) else panic("a withdrawal added a chapter")
    expect if id == withdrawn.name { position >= was } else { position <= was }
  }
}
