# One Place per Braille Book

A braille service's waiting line. Teachers who need the same chapter share one place, and each keeps only the seniority that they earned.

- **The transcriber** lists textbooks by chapter, sets her weekly pace and holidays, marks chapters started and finished, and ticks off the copies that she sends.
- **Teachers** see the week to expect before they reserve, follow their own dates, withdraw, and get an email when a chapter is ready. They see how many others want a chapter, but not who.
- **An admin** can do all that the transcriber can, and gives out roles. Any admin can demote or disable another.

NOTES.md has the rules and the open questions.

## Starting it
It's written in Stet, and needs Node 22.15 or later.

    ADMIN_EMAIL=you@example.com ADMIN_PASSWORD=a-long-password stet run --watch

Sign in at http://127.0.0.1:8081, add a book, set the pace, and invite people under People. Nobody can join uninvited, and `stet run` prints each invitation's link in place of mailing it. `stet prove` checks the proofs, and `stet test --scripts` runs the tests.

The server is in src/, and the page is in site/. Start reading at src/state.stet for the data and its rules, src/merging.stet for the line's order, src/estimates.stet for the weeks, and src/access.stet for who may see what.

## What's proved
For every mutation:
- Nobody makes, changes or withdraws another teacher's request, and a chapter that has a request is never removed.
- A new request gets a ticket above all that were given out before. A request never changes its teacher, its chapter or when it was made.
- Only a transcriber or an admin changes the books, the work, the copies or the pace.

For the function that orders the line, whatever is saved:
- No chapter has two places. The line has just the chapters that are started, or are waiting and still wanted.
- Started chapters come first, and the rest go by their earliest remaining request. So a withdrawal puts a waiting chapter at its next requester's position, and can't put a started one behind any that's waiting.

For the function that estimates weeks:
- Each chapter gets the first week by whose end it and all ahead of it fit. That's never before this week, or before the week of a chapter that's ahead. Working out the pages left, each week's room and the calendar date, which it takes for granted, is only tested.

For dates and notes:
- One function alone can look inside a saved date or note, and it does so just for that request's teacher, a transcriber or an admin. That the queries pass it the right person is only tested.

The proofs take Stet's store at its word. They say what a mutation never does, so that reserving and withdrawing work at all is tested.

## What's only tested
Everything else, including the whole page. The tests compare the real server with a plain model of the line and its weeks, read back what the screens show, and try races, stale screens, lost replies, crashes and generated requests. One checks that no reply tells a teacher who else asked for a chapter. That a teacher has one request for a chapter, and that a book is listed once, are checked by the store on every change. The page hasn't been tried with a real screen reader.

## Stet's parts
The page uses the starter's look, extra/data_table, dialogs, toasts, icons and avatars. The line isn't a data table, since its order is the point and mustn't be sorted, and its rows hold forms. A book's table has its own checkboxes in place of `selectable`, since a chapter that's already reserved can't be ticked. People keeps the starter's list.

## Putting it online
For a hosting service, run `stet release --verify --target x86_64-linux-gnu` and then `stet deploy docker`, which adds a Dockerfile and out/backup. Ship everything in out/, and give it these settings. `stet doc DEPLOY BACKUPS` has the rest.
- HOST=0.0.0.0 serves other machines, and PORT is 8080 by default. HOSTS lists the names that people call it by, separated by commas, such as notes.example.com or a router's nas.lan or nas.fritz.box. The server refuses any other, apart from an address or a local name such as localhost.
- STET_BEHIND_PROXY=https says that a proxy in front of it handles TLS. With no proxy, as on a local network, set it to `none`. Passwords and cookies then travel unencrypted.
- DATA is the folder that it saves in, which has to be on a disk that lasts. After the first start, set DATA_THERE=1, so that it won't start empty if that disk is missing. Back it up with `out/backup --from FOLDER --to NEW_FOLDER`, and never with cp.
- ADMIN_EMAIL and ADMIN_PASSWORD add an admin. Use an address that's yours, since its mail can reset the password. If no admin can sign in, a new address adds another.
- SMTP is the mail relay's HOST:PORT, and SMTP_LOGIN is user:password@HOST if it needs a login. MAIL_FROM is the sender's address, and SITE_URL is where a mail's links lead. Without these nobody can be invited. SMTP=log prints the mail instead.
- TZ is the service's time zone, such as America/Chicago, which decides what day and week it is.
