import calls { Edit, Seen }
import test_tabs
import server/access_test { Customer }
import server/request_search
import server/scenarios { TestClient, anonymous, wait }
import server/two_worlds
import ./books { BookDetails, ListedBook }
import ./chapters { ChapterDetails, ListedChapter }
import ./copies
import ./main { play }
import ./needs { NeedDetails }
import ./people
import ./plans { Plan }
import ./requests
import ./reservations
import ./roles { Role }
import ./state { Title }
import ./switches
import ./work
import ./scenes/dates { day }
import ./scenes/desk { begin, complete, seen_setback, set_pace }
import ./scenes/listing { list_book }
import ./scenes/teachers { ask_for, give_up, no_need, reservation, set_need, tickets_of }
import ./scenes/the_line { line_of }
import ./scenes/users { id_of, invited, joined, signed_in }

// This fails if a user can see or change what's another's, or use what's only for staff. It finds
// each export by itself, so only what's meant to be shared is listed.
test "each route keeps users apart" with scenarios {
  set_time_limit(5m)
  access_test.run(play, set_up_users, [
    :shared("/_calls/account/join"),
    :shared("/_calls/reset/*"),
    :shared("/_calls/books/list"),
    :shared("/_calls/books/one"),
    :shared("/_calls/requests/forecast"),
    :shared("/_calls/requests/preview"),
    :shared_reply("POST /_calls/line/whole"),
    :shared_input("POST /_calls/requests/reserve", "book_id"),
    :shared_input("POST /_calls/requests/reserve", "chapter_ids"),
    :shared_input("POST /_calls/plans/save", "can_wait_until"),  // Anyone may pick any Monday.
  ])
}

// The test above lets a `:shared` route send anything. This one plays a scene twice, changing only
// a secret, and fails if any route then sends an outsider something different.
test "only staff can tell what a member's email address is" with scenarios {
  set_time_limit(5m)
  two_worlds.run(play, worlds => {
    (admin, (bo, _)) = (signed_in("admin"), invited("bo"))
    _ = worlds.secretly_either(
      owner: admin,
      outsiders: [bo, anonymous()],
      () => admin.post_call(Server.people.invite("Ann", "ann@example.com", :teacher)),
      () => admin.post_call(Server.people.invite("Ann", "amy@example.com", :teacher)),
    )
  })
}

// Cy shares chapters at every stage with someone, who asked either before or after Cy did.
test "a teacher can't tell who else asked for a chapter, by when or with what note" with scenarios {
  set_time_limit(10m)
  is_cy_first = each(true, false)
  two_worlds.run(play, worlds => {
    (admin, ann, bo, cy) = (signed_in("admin"), joined("Ann"), joined("Bo"), joined("Cy"))
    biology = list_book(admin, "Biology", [24, 18, 31, 12, 7, 9, 15])
    set_pace(admin, 10)
    (book_id, ids) = (biology.id, biology.chapter_ids)
    need = NeedDetails { needed_by: day("2027-03-02"), note: "Mia" }
    cy_asking = Server.requests.reserve(book_id, ids[..6], no_need)
    if is_cy_first { cy.send(cy_asking) }
    _ = worlds.secretly_either(
      owner: admin,
      outsiders: [cy, anonymous()],
      () => ann.post_call(Server.requests.reserve(book_id, ids, need)),
      () => bo.post_call(Server.requests.reserve(book_id, ids, no_need)),
    )
    if not is_cy_first { cy.send(cy_asking) }

    // Chapters 1 and 7 wait. Of the finished ones, 4 is sent to Cy, 5 to the other, and 6 to both.
    begin(admin, biology.chapter(2))
    _ = admin.send(Server.work.set_progress(biology.chapter(2), Edit.of(0, 3)))
    for id in ids[2..6] { complete(admin, id) }
    for owed in admin.send(Server.copies.list()) {
      if owed.name.number == 6 or owed.name.number == if owed.teacher == "Cy" { 4 } else { 5 } {
        admin.send(Server.copies.mark_sent(owed.ticket))
      }
    }

    // The test can't make up all of these by itself.
    for id in ids { _ = cy.send(Server.requests.forecast(book_id, [id])) }
    _ = cy.send(Server.requests.forecast(book_id, ids))
    plan = Plan {
      needed_by: day("2027-04-05"),
      can_wait_until: day("2027-04-05"),
      weeks_between: 1,
    }

    _ = cy.send(Server.requests.preview(book_id, ids, plan))
    tickets = [1, 2].map(number => reservation(cy, number).withdrawal.ticket)
    _ = cy.send(Server.plans.preview(tickets, plan))
    chemistry = list_book(admin, "Chemistry", [5, 5])
    _ = cy.send(Server.books.list())
    _ = cy.send(Server.switches.preview(tickets, chemistry.id))
    _ = cy.post_call(Server.work.put_back(seen_setback(biology.chapter(2), pages_lost: 3)))
  })
}

// Each of these has a function in privacy.stet.
const proved_queries: [Str] = [
  "account/me", "books/list", "books/one", "copies/list", "copies/unsent_count", "line/whole",
  "plans/preview", "requests/forecast", "requests/preview", "reservations/mine", "switches/preview",
]

const teachers_mutations: [Str] = [
  "account/change_password", "needs/update", "plans/save", "requests/reserve",
  "reservations/withdraw", "switches/save",
]

const visitors_mutations: [Str] = [
  "account/join", "account/sign_in", "reset/send_link", "reset/set_password",
]

// The exports, other than a visitor's, that don't refuse this client with this status.
fn exports_open_to(client: TestClient, refusal: Int) -> List<Text> {
  scenarios.served_routes()
    .filter_map(((_, path)) => path.strip_prefix("/_calls/").map(name => Text(name)))
    .filter(name => name.has('/') and not visitors_mutations.has(name))
    .filter(name => client.post("/_calls/{name}", "\{}").status() != refusal)
}

test "every query that a teacher can call has a proof of what it hides" with scenarios {
  play(() => {
    open = exports_open_to(joined("Ann"), 403)
    expect open.has("line/whole")
    expect open.filter(name => not proved_queries.has(name) and not teachers_mutations.has(name))
      == []
  })
}

// The first test in this file can't try this, since its leaver has no request.
test "someone who's disabled can't reach even their own request, and hears no more"
    with scenarios, test_tabs {
  role = each(Role.teacher, Role.transcriber)
  play(() => {
    (admin, (ann, ann_id), bo) = (signed_in("admin"), invited("Ann"), joined("Bo"))
    biology = list_book(admin, "Biology", [24, 18])
    ask_for(ann, biology, [1])
    withdrawing = Server.reservations.withdraw(Seen.of(reservation(ann, 1).withdrawal))
    admin.send(Server.people.set_role(ann_id, role))
    tab = ann.open_tab("/")
    admin.send(Server.people.set_disabled(ann_id, true))

    ask_for(bo, biology, [2])
    wait(1m)
    expect tab.received_text().contains("Biology 1")
      and not tab.received_text().contains("Biology 2")
    expect ann.send(withdrawing) fails e and e.kind is :signed_out
    expect exports_open_to(ann, 401) == []
    expect line_of(bo) == ["Biology 2"]
    admin.send(Server.people.set_disabled(ann_id, false))
    expect line_of(bo) == ["Biology 1, 2"]
  })
}

// This sends generated requests, moves the clock and restarts the server. It fails at a panic, a
// 500 or a broken rule, which usually means that a mutation is missing a refusal.
test "no request breaks a rule" (seed: request_search.Seed) with scenarios {
  set_time_limit(10m)
  request_search.run(play, seed, set_up_users)
}

// List what a lower role may use after `except`, so that a route that's added later is refused too.
const only_for_admins = """
  /_calls/people/* except /_calls/people/list /_calls/people/invite /_calls/people/withdraw
  /_calls/people/set_disabled
  """

// This is called for each of two users, on one server. If the test can't make an export work, it
// prints a line to add here, and a release waits for that.
fn set_up_users(name: Str) -> Customer {
  (user, signed_out, admin) = (joined(name), joined("old-{name}"), signed_in("admin"))
  expect signed_out.post("/_calls/sign_out", "").status() == 204
  ((clerk, _), (leaver, leaver_id)) =
    (invited("clerk-{name}", :transcriber), invited("left-{name}", :transcriber))
  change_invitation(admin, "spare-{name}")
  use_every_feature(admin, user, name)
  switch_book(admin, user, name)
  correct_and_remove_book(admin, name)
  Customer {
    people: [user],
    staff: [copy admin, copy clerk],  // They may see every user's data.
    staff_only: [
      "/_calls/people/*", "/_calls/chapters/*", "/_calls/work/*", "/_calls/copies/*",
      "/_calls/pace/*", "/_calls/books/add", "/_calls/books/update", "/_calls/books/remove",
    ],
    refused: [(signed_out, "/_calls/account/me"), (clerk, only_for_admins)],
    leavers: [(leaver, admin.new_call(Server.people.set_disabled(leaver_id, true)))],
  }
}

// The generated requests are variations on these, so this takes a book through each of its stages.
fn use_every_feature(admin: TestClient, teacher: TestClient, name: Str) {
  book = list_book(admin, "Book {name.size}", [10, 20, 5, 8, 9])
  _ = teacher.send(Server.books.list())
  ask_for(teacher, book, [1, 2])
  set_need(teacher, 1, "2027-06-01", "For {name}'s student")
  set_pace(admin, 10)

  spare = copy admin.send(Server.books.one(book.id)).chapters[2].chapter
  longer = ChapterDetails { ..spare.details, pages: 6 }
  _ = admin.send(Server.chapters.update(spare.id, Edit.of(spare.details, longer)))
  admin.send(Server.chapters.remove(Seen.of(ListedChapter { ..spare, details: longer })))

  // This copy is left owing, since a replay can't follow a ticket that's been withdrawn.
  ask_for(teacher, book, [4, 5])
  complete(admin, book.chapter(4))
  ticket = reservation(teacher, 4).withdrawal.ticket
  admin.send(Server.copies.mark_sent(ticket))
  admin.send(Server.copies.mark_unsent(ticket))

  complete(admin, book.chapter(2))
  admin.send(Server.work.reopen(book.chapter(2)))
  _ = admin.send(Server.work.set_progress(book.chapter(2), Edit.of(0, 3)))
  admin.send(Server.work.put_back(seen_setback(book.chapter(2), pages_lost: 3)))
  give_up(teacher, 2)

  tickets = [1, 5].map(number => reservation(teacher, number).withdrawal.ticket)

  // The second user's Mondays are later, so that the first one's places don't depend on them.
  plan = Plan { can_wait_until: day("2027-02-15").plus_days(14 * name.size), weeks_between: 1 }
  _ = teacher.send(Server.plans.preview(tickets, plan))
  teacher.send(Server.plans.save(tickets, plan))
}

// The chapters end up finished, since their places in the line would depend on the other user.
fn switch_book(admin: TestClient, teacher: TestClient, name: Str) {
  wrong = list_book(admin, "Wrong {name.size}", [4])
  ask_for(teacher, wrong)
  (tickets, right) = (tickets_of(teacher, wrong), list_book(admin, "Right {name.size}", [6]))
  _ = teacher.send(Server.switches.preview(tickets, right.id))
  teacher.send(Server.switches.save(tickets, right.id))
  complete(admin, right.chapter(1))
}

fn correct_and_remove_book(admin: TestClient, name: Str) {
  title: Title = "Spare {name.size}"
  _ = list_book(admin, title, [4, 6])
  book = admin.send(Server.books.list()).first_where(it => it.details.title == title)
    else panic("it was just listed")
  details = BookDetails { title, edition: "2nd" }
  _ = admin.send(Server.books.update(book.id, Edit.of(book.details, details)))
  admin.send(Server.books.remove(Seen.of(ListedBook { ..book, details })))
}

fn change_invitation(admin: TestClient, name: Str) {
  admin.send(Server.people.invite(name, "{name}@example.com", :teacher))
  id = id_of(admin, name)
  admin.send(Server.people.set_role(id, :transcriber))
  admin.send(Server.people.withdraw(id))
  admin.send(Server.people.invite(name, "{name}@example.com", :teacher))
}
