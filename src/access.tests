import server/access_test { Customer }
import server/scenarios { anonymous }
import server/two_worlds
import ./account { joined, signed_in }
import ./chapters { list_book }
import ./main { play }
import ./needs { NeedDetails, no_need, set_need }
import ./estimates { day }
import ./people { invited }
import ./requests { ask_for, first_book }
import ./books

// This fails if a user can see or change what's another's, or use what's only for staff. It finds
// each export by itself, so only what's meant to be shared is listed.
test "each route keeps users apart" with scenarios {
  set_time_limit(5m)
  access_test.run(play, set_up_users, [
    :shared("/_calls/account/join"),
    :shared("/_calls/reset/*"),
    :shared("/_calls/books/list"),
    :shared("/_calls/books/one"),
    :shared("/_calls/requests/forecast"),
    :shared_reply("POST /_calls/line/whole"),
    :shared_input("POST /_calls/requests/reserve", "book_id"),
    :shared_input("POST /_calls/requests/reserve", "chapter_ids"),
  ])
}

// The test above lets a `:shared` route send anything. This one plays a scene twice, changing only
// a secret, and fails if any route then sends an outsider something different.
test "only staff can tell what a member's email address is" with scenarios {
  set_time_limit(5m)
  two_worlds.run(play, worlds => {
    (admin, (bo, _)) = (signed_in("admin"), invited("bo"))
    _ = worlds.secretly_either(
      owner: admin,
      outsiders: [bo, anonymous()],
      () => admin.post_call(Server.people.invite("Ann", "ann@example.com", :teacher)),
      () => admin.post_call(Server.people.invite("Ann", "amy@example.com", :teacher)),
    )
  })
}

test "a teacher can't tell who else asked for a chapter, by when or with what note" with scenarios {
  set_time_limit(5m)
  two_worlds.run(play, worlds => {
    (admin, ann, bo, cy) = (signed_in("admin"), joined("Ann"), joined("Bo"), joined("Cy"))
    ids = list_book(admin, "Biology", [24])
    ask_for(cy, ids[0])
    (book_id, need) = (first_book(admin), NeedDetails { needed_by: day("2027-03-02"), note: "Mia" })
    _ = worlds.secretly_either(
      owner: admin,
      outsiders: [cy, anonymous()],
      () => ann.post_call(Server.requests.reserve(book_id, ids, need)),
      () => bo.post_call(Server.requests.reserve(book_id, ids, no_need)),
    )
  })
}

// List what a lower role may use after `except`, so that a route that's added later is refused too.
const only_for_admins = """
  /_calls/people/* except /_calls/people/list /_calls/people/invite /_calls/people/withdraw
  /_calls/people/set_disabled
  """

// This is called for each of two users, on one server. If the test can't make an export work, it
// prints a line to add here, and a release waits for that.
fn set_up_users(name: Str) -> Customer {
  (user, signed_out, admin) = (joined(name), joined("old-{name}"), signed_in("admin"))
  expect signed_out.post("/_calls/sign_out", "").status() == 204
  ((clerk, _), (leaver, leaver_id)) =
    (invited("clerk-{name}", :transcriber), invited("left-{name}", :transcriber))
  ids = list_book(admin, "Book {name.size}", [10, 20])
  book_id = copy (admin.send(Server.books.list()).last() else panic("it was just listed")).id
  user.send(Server.requests.reserve(book_id, ids, no_need))
  set_need(user, 1, "2027-06-01", "For {name}'s student")
  Customer {
    people: [user],
    staff: [copy admin, copy clerk],  // They may see every user's data.
    staff_only: [
      "/_calls/people/*", "/_calls/chapters/*", "/_calls/work/*", "/_calls/copies/*",
      "/_calls/pace/*", "/_calls/books/add", "/_calls/books/update", "/_calls/books/remove",
    ],
    refused: [(signed_out, "/_calls/account/me"), (clerk, only_for_admins)],
    leavers: [(leaver, admin.new_call(Server.people.set_disabled(leaver_id, true)))],
  }
}
