# One Place per Braille Book

A braille service's waiting line. Teachers who need the same chapter share one place, and each keeps only the seniority that they earned.

- **The transcriber** lists textbooks by chapter, sets her weekly pace and holidays, marks chapters started and finished, and ticks off the copies that she sends. Disabling a teacher who has left sets their requests aside, and enabling them brings those back.
- **Teachers** see the week to expect before they reserve, follow their own dates, withdraw, and get an email when a chapter is ready, reopened or renamed. They can plan a book's dates at once, and let others go first until a Monday without losing their seniority. They can switch chapters to another edition, which keeps their dates and notes but not their seniority. They see how many others want a chapter, but not who.
- **An admin** can do all that the transcriber can, and gives out roles. Any admin can demote or disable another.

NOTES.md has the rules and the open questions.

## Starting it
It's written in Stet, and needs Node 22.15 or later.

    ADMIN_EMAIL=you@example.com ADMIN_PASSWORD=a-long-password stet run --watch

Sign in at http://127.0.0.1:8081, add a book, set the pace, and invite people under People. Nobody can join uninvited, and `stet run` prints each invitation's link in place of mailing it. `stet prove` checks the proofs, and `stet test --scripts` runs the tests.

The server is in src/, and the page is in site/. Start reading at src/state.stet for the data and its rules, src/merging.stet and src/contenders.stet for the line's order, src/estimates.stet for the weeks, src/plans.stet for planning, src/switches.stet for switching books, and src/access.stet for who may see what.

## What's proved
A *request* is one teacher's reservation of one chapter. It *stands* unless it's withdrawn, or is set aside because its teacher is disabled. Its *Monday*, if it has one, is the date that it can wait until.

For every change, including any kind that's added later (src/state.stet):
- Nobody makes, changes or withdraws another teacher's request, and a chapter that has a request is never removed. Only a teacher makes one.
- A new request is junior to all earlier ones. A request never changes its teacher, its chapter or when it was made.
- Only a transcriber or an admin changes the books, the work, the copies or the pace.
- A new chapter is waiting. It can only be started while a request for it stands, and can't be finished without being started.
- A chapter that's in progress or finished isn't removed, and a finished one never goes straight back to waiting.
- A chapter that's started or reopened goes behind all that are in progress, and never changes places with them.
- Only a finished chapter has a sent copy, and each one was asked for.

For what the transcriber does:
- Correcting a chapter leaves its stage, its pages done and its book as they were, and changes no other chapter.
- Starting, saving progress, finishing, putting back and reopening each give that chapter the right stage, and change nothing else about any chapter.
- A chapter in progress can always be put back, unless what she confirmed is out of date: how many pages that clears, and whether it leaves the line.
- Disabling or enabling someone changes no request, chapter or copy, and sets aside or brings back nobody else's requests.

For what a teacher does:
- Reserving adds a request for each ticked chapter that they hadn't asked for, and for no unticked one. It leaves every earlier request alone.
- Editing a request changes no other, and saving a plan changes none that wasn't ticked.
- The check on dates refuses just these: a new needed-by date in the past, a day to wait until that isn't a Monday, a new Monday before this week's, and a Monday after the needed-by date. That editing runs this check is only tested.
- Given how many ticked chapters come before it, a plan works out a chapter's dates rightly, and they pass that check. A blank date leaves the request's own, and the note is kept. That saving a plan keeps each request's seniority is only tested.
- A switch only takes the teacher's own requests, for unfinished chapters. It replaces each ticked one with a new request for the chosen book's chapter of that number, with the same needed-by date, Monday and note.
- A switch changes no other request, and no book, chapter or copy. A refused one changes nothing.
- Withdrawing removes that one request and changes nothing else. It's refused once the copy is sent.

For the line's order (src/merging.stet):
- No chapter has two places. The line has just the chapters that are in progress, or are waiting and have a request that stands.
- Chapters in progress come first, in the order that they were started. So no withdrawal, disabling or Monday can put one behind a chapter that's waiting.
- Each later place goes to the earliest request that stands for a waiting chapter not yet placed. A request is passed over if its Monday is after the week in which that place's first page would be done, or after this week if there's no pace.
- If every request would be passed over, the place goes to the one with the soonest Monday, and the earliest among equals.
- If a request stands and has no Monday still to come, each chapter ahead of its own is in progress or has an earlier request that stands.
- Once a request's Monday has come, the whole line is the same as if it had none.

For the schedule, from which every screen gets its places and weeks (src/schedule.stet and src/workload.stet):
- It has just the chapters in that line, numbered from 1 in its order.
- The number of teachers who want a chapter is the number of requests for it that stand.
- Once there's a pace, each chapter gets the first week by whose end she can finish it and all that's ahead of it. That counts the pages done, the working days left this week, and any pace that she has set for this week or one of the next 27.
- That's never a week whose Friday has passed, or one of those weeks that she has taken off.

For what a teacher can read (src/privacy.stet):
- Nothing that they can ask the server to show, or its refusal, depends on who made someone else's request, when, or with what needed-by date or note. Nor does it depend on anyone else's name or email address, or on the corrections that someone else is still to be mailed.
- While someone is disabled, it doesn't depend on which chapters they asked for, or their Mondays. But a teacher who sees the line before and after they're disabled or enabled can tell which chapters moved.
- A teacher can still tell how many requests stand, and whether theirs gave a chapter its place. The order may give away a Monday, but not whose it is.
- One function alone can look inside a saved needed-by date or note, and it does so just for that request's teacher, a transcriber or an admin.
- This covers today's eleven queries, and a test fails until a new one is listed. It doesn't cover how long a reply takes. The replies to changes are only tested.

The proofs take Stet's store, sign-in and calendar at their word, and say nothing about a call that panics. These parts of the rules above are only tested:
- That a valid change is accepted, apart from putting back, and the words of a refusal.
- That the dates, notes and pages done that someone typed are the ones saved.
- That chapters which are reserved, planned or switched together go in the book's order.
- That a teacher's requests are set aside just while their account is disabled. The proofs go by a saved list of those accounts.
- Finding today's date, and getting the schedule onto the screens. That includes "may be late", when a Monday is shown, whether a chapter shows as finished or unreserved, and what someone is told before withdrawing or putting back.
- That saving gives the weeks that a forecast or a preview showed.
- All mail, including the order of corrections, and that a switch sends none.
- That only the Switch button saves a switch, and what a search of Copies finds.

## What's checked as it runs
The store refuses a change that would give a teacher two requests for a chapter, list a book twice in the same spelling, repeat a chapter's number in a book, or let a teacher set someone else's name. It also refuses to save a leaver or an email address that disagrees with the account. Removing a book checks that none of its chapters is left, and a switch checks that no ticked request has a sent copy or a ticket that wasn't given out. The first list of proved rules is checked on every change too.

## What's only tested
Everything else, including accounts, mail and the whole page.
- The real server is compared with a plain model (src/model.tests), over generated steps of every kind that touches the line, including Mondays, plans, switches, and teachers who leave and come back. After each one, the test compares the line, each teacher's own list, a book and the copies. It also compares each forecast and preview, and which steps are refused.
- One test checks that no reply tells a teacher who else asked, with chapters at every stage and with copies sent.
- Scenes read back what the screens show, and try stale screens, lost replies, crashes and a clock that's set back. Eight try races, each in only about eight orders.
- Scenes check who gets each email and what it says, also when the relay is slow or down. Generated steps check each correction's words, and their order through outages, refusals, restarts and a clock that's set back. That's the order in which the relay is handed them, and one whose fate the server didn't hear is sent again before the next.
- Four scenes start on data that an earlier release saved (src/old_store and src/old_mail), one of them with mail waiting.
- Generated steps on the page check that each press works the first time, and that typing and open questions stay while the line moves.
- Generated searches and sorts of Copies are compared with what its rows show. In "Switch to", a scene tries Enter and Tab after each of several searches and ways of choosing a book.
- Scenes measure the page at a phone's width and a desktop's: a chapter's buttons, and that those which reserve, plan and switch 18 chapters stay in view. Others measure what stays put on a book's screen and My chapters, in 48 sizes of window, and tab to every control in the smallest. So the tests need Chromium.
- test/size.py, which needs Python 3, gives the built server 4,000 chapters and 120,000 requests, half of which can wait. The line has to answer within a second, at the best of five tries. It also switches 1,000 chapters at once, and corrects a book that 30 teachers want.
- Generated requests look for a broken rule or a 500. They never get as far as setting a password, which scenes cover, or joining, which is turned off.

The page hasn't been tried with a real screen reader.

## Stet's parts
The page uses the starter's look, extra/data_table, dialogs, toasts, the combobox, icons and avatars. The line isn't a data table, since its order is the point and mustn't be sorted, and its rows hold forms. A book's table and My chapters have their own checkboxes in place of `selectable`, since some rows can't be ticked: in a book, one that's already reserved, and under My chapters, one that's finished or in another book. Copies picks the rows that match a search before its table gets them, since the table's own search can't tell 2 from 12. People keeps the starter's list.

## Putting it online
For a hosting service, run `stet release --verify --target x86_64-linux-gnu` and then `stet deploy docker`, which adds a Dockerfile and out/backup. Ship everything in out/, and give it these settings. `stet doc DEPLOY BACKUPS` has the rest.
- HOST=0.0.0.0 serves other machines, and PORT is 8080 by default. HOSTS lists the names that people call it by, separated by commas, such as notes.example.com or a router's nas.lan or nas.fritz.box. The server refuses any other, apart from an address or a local name such as localhost.
- STET_BEHIND_PROXY=https says that a proxy in front of it handles TLS. With no proxy, as on a local network, set it to `none`. Passwords and cookies then travel unencrypted.
- DATA is the folder that it saves in, which has to be on a disk that lasts. After the first start, set DATA_THERE=1, so that it won't start empty if that disk is missing. Back it up with `out/backup --from FOLDER --to NEW_FOLDER`, and never with cp.
- ADMIN_EMAIL and ADMIN_PASSWORD add an admin. Use an address that's yours, since its mail can reset the password. If no admin can sign in, a new address adds another.
- SMTP is the mail relay's HOST:PORT, and SMTP_LOGIN is user:password@HOST if it needs a login. MAIL_FROM is the sender's address, and SITE_URL is where a mail's links lead. Without these nobody can be invited. SMTP=log prints the mail instead.
- TZ is the service's time zone, such as America/Chicago, which decides what day and week it is.

Each start copies the accounts' addresses, and which are disabled, into the app's own tables. It also takes over any corrections that an earlier release hadn't yet mailed. So an upgrade needs no step by hand, and existing requests have no Monday. But a release from before those tables, from before Mondays, or from before corrections were kept in order, may refuse the data afterward. Back it up first.
