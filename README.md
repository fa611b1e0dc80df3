# One Place per Braille Book

This is a web app that keeps a braille service's waiting line. A transcriber lists textbooks by chapter, and says how many pages she can finish each week. Teachers reserve the chapters that their students need, and see the week in which each should be ready. Teachers who need the same chapter share one place, and each keeps only the seniority that they earned.

The transcriber marks chapters started and finished, and ticks off the copies that she sends. Teachers get an email when a chapter is ready. They can plan a book's dates, let others go first until a Monday, switch to another edition, or withdraw. An admin can do all that the transcriber can, and gives out roles.

NOTES.md has the rules in full, and AGENTS.md shows a programmer around the code.

## Try it
You need Stet, and Node 22.15 or later. From this folder, start an empty server, which saves in data/:

    ADMIN_EMAIL=you@example.com ADMIN_PASSWORD=a-long-password stet run

1. Open http://127.0.0.1:8080, and sign in with that address and password. As the admin, you'll play the transcriber.
2. Under **Pace**, enter 25 pages and press **Save**.
3. Under **Books**, press **Add a book**, and add Biology. Then add two chapters of 25 pages each, called Cells and Genes.
4. Under **People**, invite Ann at ann@example.com, and Bo at bo@example.com. The server prints each one's link in your terminal, in place of mailing it.
5. Open Ann's link, set a password such as `a-long-password`, press **Sign in with it**, and sign in as Ann. Under **Books**, open Biology and tick Cells. Press **Reserve**, and then **Reserve 1 chapter**.
6. Open Bo's link, and sign in as Bo in the same way. Reserve Genes by itself, and then reserve Cells.
7. Open **The line**. Cells is first, since Ann asked before Bo did, and it's wanted by "You and 1 other". Genes is second.
8. Sign out, and sign in as Ann. Under **My chapters**, press **Withdraw**. You're told "Your request gave it its place, so it may fall back." Press **Withdraw** again.
9. Open **The line**. Genes is now first and Cells is second, since that's the order in which Bo asked for them.

## What's proved
`stet prove` shows that these hold for every input. A *request* is one teacher's reservation of one chapter. It *stands* unless it's withdrawn or its teacher is disabled, and its *Monday* is a date that it can wait until.

**Every change keeps these rules, including any kind that's added later.**
- Only a teacher makes a request, and nobody makes, changes or withdraws another's. A new request is junior to all earlier ones, and none changes its teacher, its chapter or when it was made.
- Only a transcriber or an admin changes the books, the work, the copies or the pace.
- A chapter moves between waiting, started and finished one step at a time. A waiting one is only started while a request for it stands, and no chapter passes one that's in progress.
- A chapter that's in progress, is finished or has a request is never removed. Only a finished chapter has a sent copy, and each copy was asked for.

**These hold for particular actions.**
- Reserving adds a request for each ticked chapter that the teacher hadn't asked for, and for no unticked one, and leaves earlier requests alone. Editing a request changes no other, and a plan changes only ticked ones. Withdrawing removes just that request, and is refused once its copy is sent.
- The check on dates refuses just those that NOTES.md rules out. Given a chapter's turn, a plan works out its dates rightly, and they pass that check.
- A switch replaces each ticked request with one for the other book's chapter of that number, with the same dates and note. It only takes the teacher's own unfinished chapters, and a refused one changes nothing.
- Each step of the transcriber's work gives that chapter the right stage, and changes nothing else about any chapter. She can always put back one that's in progress, unless what she confirmed is out of date.
- Correcting a chapter keeps its stage, its pages done and its book. Disabling or enabling someone changes no request, chapter or copy.

**The line is in the right order, and its weeks are right.**
- It has one place for each chapter that's in progress, or is waiting and has a request that stands, and no other places. The number of teachers who want a chapter is the number of those requests.
- Chapters in progress come first, in the order that they were started. Each further place goes to the earliest request for a chapter not yet placed, passing over any whose Monday is after the week in which that place begins. If that passes over them all, it goes to the one with the soonest Monday.
- If a request stands and has no Monday still to come, each chapter ahead of its own is in progress or has an earlier request that stands. Once a Monday has come, the line is the same as if it had never been given.
- Once there's a pace, each chapter gets the first week by whose end she can finish it and all that's ahead of it. That's never a week whose Friday has passed, or one of the coming 28 that she has taken off.

**Teachers can't read each other's details.**
- Nothing that a teacher can ask the server to show depends on who made another request, when, or with what needed-by date or note. Nor does it depend on anyone else's name, address or waiting corrections, or on which chapters a disabled teacher asked for.
- A teacher can still tell how many want a chapter, and whether their own request gave it its place. The order may give away a Monday, but not whose it is.
- This covers today's eleven queries, but not how long they take, or the replies to changes.

The proofs take Stet's store, sign-in and calendar at their word, and say nothing about a call that panics.

## What's only tested
`stet test --scripts` runs the tests, which need Chromium and Python 3. Accounts, all mail and the whole page are only tested, and so are these parts of the rules above:
- A valid change is accepted, what was typed is what's saved, and a refusal has the right words.
- Editing runs the check on dates, and saving a plan keeps each request's seniority.
- Chapters that are reserved, planned or switched together go in the book's order, and saving gives the weeks that the preview showed.
- A teacher's requests are set aside just while their account is disabled. The proofs go by a saved list of those accounts.
- The server finds today's date, and the screens show the right places, weeks, Mondays and warnings.

The tests compare the real server with a plain model over generated steps, and look for a request that breaks a rule. Others go through the page, with lost replies, crashes, mail outages, small windows and data from earlier releases. One follows the example above. Eight try races, each in only a few orders. With 4,000 chapters and 120,000 requests, the line has to answer within a second.

Some rules are checked as the server runs, and aren't proved. The store refuses a second request from one teacher for a chapter, a book listed twice in one spelling, a repeated chapter number, a teacher setting someone else's name, and a saved address or disabling that disagrees with the account. Removing a book checks that none of its chapters is left, and a switch checks that each ticked request was given out and has no sent copy.

## Known limits
- A switch can't be undone, since switching back doesn't restore seniority. Its form doesn't say if an old chapter is already in progress.
- A teacher can never get a second copy of a chapter, and a copy that's overdue isn't flagged.
- Letting a chapter wait can make it late, if a long one goes first, and nobody is mailed about that.
- A teacher who watches the line as someone is disabled can tell which chapters were theirs. A book can't be removed while a disabled teacher has a request in it.
- An email is lost if it can't be sent for three days, or at once if a full mailbox refuses it.
- A book can be listed twice if the titles differ by a curly apostrophe, a control character or a hidden space before an accent. Two people who add the same chapter at once can list it under two numbers.
- Reopening a chapter doesn't bring back its pages done, and the question doesn't say so. The questions on a book's screen don't name its edition.
- The search under Books misses `Biology (4th)`, and "Switch to" misses `biology 4th`. Both find the title alone.
- "Make admin" takes one press and asks nothing, and any admin can demote or disable another.
- In a narrow window, People cuts off long addresses, and a long name can crowd the staff's header.
- The page hasn't been tried with a real screen reader, and no test covers the Dockerfile or the backup tool below.

## Putting it online
For a hosting service, run `stet release --verify --target x86_64-linux-gnu` and then `stet deploy docker`, which adds a Dockerfile and out/backup. Ship everything in out/, and give it these settings. `stet doc DEPLOY BACKUPS` has the rest.
- HOST=0.0.0.0 serves other machines, and PORT is 8080 by default. HOSTS lists the names that people call it by, separated by commas. The server refuses any other, apart from an address or a local name such as localhost.
- STET_BEHIND_PROXY=https says that a proxy in front of it handles TLS. With no proxy, set it to `none`. Passwords and cookies then travel unencrypted.
- DATA is the folder that it saves in, which has to be on a disk that lasts. After the first start, set DATA_THERE=1, so that it won't start empty if that disk is missing.
- ADMIN_EMAIL and ADMIN_PASSWORD add an admin. Use an address that's yours, since its mail can reset the password. If no admin can sign in, a new address adds another.
- SMTP is the mail relay's HOST:PORT, and SMTP_LOGIN is user:password@HOST if it needs a login. MAIL_FROM is the sender's address, and SITE_URL is where a mail's links lead. Without these nobody can be invited. SMTP=log prints the mail instead.
- TZ is the service's time zone, such as America/Chicago, which decides what day and week it is.

Back it up with `out/backup --from FOLDER --to NEW_FOLDER`, and never with cp. To upgrade, make a backup, and start the new release on the same folder. It brings the data and any waiting mail up to date by itself, and an earlier release may refuse that data afterward.

## Stet's parts
The page uses the starter's look, extra/data_table, dialogs, toasts, the combobox, icons and avatars. The line isn't a data table, since it mustn't be sorted and its rows hold forms. Lists of chapters have their own checkboxes in place of `selectable`, since some rows can't be ticked. Copies has its own search, since the table's can't tell 2 from 12. People keeps the starter's list.
