import test_tabs { css }
import server/scenarios { anonymous, kill, start, wait }
import ./copies
import ./main { play }
import ./people
import ./scenes/desk { begin, complete }
import ./scenes/listing { list_book }
import ./scenes/starts { Cast, three_teachers }
import ./scenes/teachers { ask_for, give_up, reservation }
import ./scenes/the_line { line_of }
import ./scenes/users { invited, signed_in, transcriber }

with scenarios

test "when its first requester withdraws, a chapter falls back to the next one's position"
    with test_tabs {
  play(() => {
    (ann, _, cy, _) = three_teachers(transcriber())
    tab = ann.open_tab("/mine")
    tab.click("Withdraw Biology, chapter 1")
    expect tab.has_text(css("dialog"), "Your request gave it its place, so it may fall back.")
    tab.click("Keep it")
    expect line_of(cy) == ["Biology 1, 2, 3"]
    tab.click("Withdraw Biology, chapter 1")
    tab.click("Withdraw")
    expect tab.is_visible("Your request has been withdrawn.")
    expect tab.is_visible("You haven't reserved any chapters yet.")

    kill()
    start([])
    expect line_of(cy) == ["Biology 2, 1, 3"]
    expect cy.open_tab("/mine").texts(css("td.standing")) == ["Place 2"]
  })
}

test "a later requester's withdrawal moves nothing, and the last one's frees the place" {
  play(() => {
    (ann, _, cy, _) = three_teachers(transcriber())
    expect reservation(cy, 1).withdrawal.effect is :held_by_another
    give_up(cy, 1)
    expect line_of(ann) == ["Biology 1, 2, 3"]
      and reservation(ann, 1).withdrawal.effect is :leaves_line
    give_up(ann, 1)
    expect line_of(ann) == ["Biology 2, 3"]
  })
}

test "a teacher who withdraws from a finished or a started chapter is told that she gets no copy"
    with test_tabs {
  play(() => {
    Cast { tess, ann, biology, .. } = Cast()
    complete(tess, biology.chapter(1))
    begin(tess, biology.chapter(2))
    tab = ann.open_tab("/mine")
    for (number, effect) in [
      (1, "It's finished, but you won't get a copy."),
      (2, "Work has started, so it keeps its place, but you won't get a copy."),
    ] {
      tab.click("Withdraw Biology (3rd), chapter {number}")
      expect tab.is_visible("{effect} You give up the seniority that you've had since Mar 1, 2027.")
      tab.click("Withdraw")
    }

    expect line_of(ann) == ["03-01: Biology (3rd) 2, 3", "03-08: Biology (3rd) 4, Algebra 1"]
    expect tess.send(Server.copies.list()).is_empty()
  })
}

test "asking again neither loses seniority nor wins back what was given up" {
  play(() => {
    (ann, _, cy, biology) = three_teachers(transcriber())
    ask_for(ann, biology, [1])
    expect line_of(ann) == ["Biology 1, 2, 3"]
    give_up(ann, 1)
    ask_for(ann, biology, [1])
    expect line_of(ann) == ["Biology 2, 1, 3"]
    give_up(cy, 1)
    expect line_of(ann) == ["Biology 2, 3, 1"]
  })
}

test "a teacher's list has just their own chapters, in the line's order" with test_tabs {
  play(() => {
    (_, bo, _, biology) = three_teachers(transcriber())
    give_up(bo, 2)
    ask_for(bo, biology, [1])
    tab = bo.open_tab("/mine")
    expect tab.texts(css("td.chapter strong")) == ["Chapter 1: Biology 1", "Chapter 3: Biology 3"]
    expect tab.texts(css("td.standing")) == ["Place 1", "Place 2"]
    expect tab.texts(css("td.wanted")) == ["You and 2 others", "You"]
  })
}

test "nobody can withdraw another teacher's request, not even an admin" {
  play(() => {
    tess = transcriber()
    (ann, bo, cy, _) = three_teachers(tess)
    withdrawing = Server.reservations.withdraw(Seen.of(reservation(ann, 1).withdrawal))
    for other in [bo, cy, tess, signed_in("admin")] {
      expect other.send(withdrawing) fails e and e.kind is :not_found
    }

    expect anonymous().send(withdrawing) fails e and e.kind is :signed_out
    expect line_of(ann) == ["Biology 1, 2, 3"]
  })
}

test "a teacher who becomes a transcriber keeps their requests, and can withdraw them"
    with test_tabs {
  play(() => {
    (ann, ann_id) = invited("Ann")
    biology = list_book(transcriber(), "Biology", [24, 18])
    ask_for(ann, biology, [1])
    signed_in("admin").send(Server.people.set_role(ann_id, :transcriber))
    promoted = signed_in("Ann")
    expect ask_for(promoted, biology, [2]) fails e and e.kind is :forbidden
    expect line_of(promoted) == ["Biology 1"]

    tab = promoted.open_tab("/")
    tab.click("My chapters")
    tab.click("Withdraw Biology, chapter 1")
    tab.click("Withdraw")
    expect line_of(promoted).is_empty()
  })
}

test "an old screen can't withdraw a newer request, or one whose effect has changed" {
  play(() => {
    (ann, _, cy, biology) = three_teachers(transcriber())
    (anns, cys) = (reservation(ann, 1).withdrawal, reservation(cy, 1).withdrawal)
    give_up(ann, 1)
    ask_for(ann, biology, [1])
    expect ann.send(Server.reservations.withdraw(Seen.of(anns))) fails e
      and e.message.contains("already been withdrawn")
    expect cy.send(Server.reservations.withdraw(Seen.of(cys))) fails e
      and e.code == "changed_elsewhere"
  })
}

test "a teacher is asked again if the effect changes while the question is open" with test_tabs {
  play(() => {
    (ann, _, cy, _) = three_teachers(transcriber())
    tab = cy.open_tab("/mine")
    tab.click("Withdraw Biology, chapter 1")
    expect tab.has_text(css("dialog"), "and it keeps its place")
    give_up(ann, 1)
    wait(30s)
    tab.click("Withdraw")
    expect tab.has_text(css("body"), "changed since") and line_of(cy) == ["Biology 2, 1, 3"]
    tab.click("Withdraw Biology, chapter 1")
    expect tab.has_text(css("dialog"), "so it leaves the line")
    tab.click("Withdraw")
    expect line_of(cy) == ["Biology 2, 3"]
  })
}
