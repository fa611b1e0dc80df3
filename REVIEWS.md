# Reviews

## 2027-01-09, at 9163f19
I found three bugs. None is in the line's order, the weeks or who may change what.

### What I tried
- The built server against a model written from NOTES.md, over 4,200 random steps and 13 kills: reserving, plans, switches, withdrawals, work, paces and leavers. Every line, week, date, note and refusal agreed, and saving gave what each preview showed.
- A visitor, another teacher and staff switching Ann's chapters, eight switches at once, and one repeated after a kill. Also dates from year 0 to 9999, the longest titles and notes, lookalike titles, and inviting someone again.
- The page, in scenes and in Chromium: the switch form at 1280 and 390 wide, with 28 books and with 300 chapters. Also reloads in mid-form, a double click, a minute of lost replies, a tab left open past midnight, and two teachers at one computer.
- Mail, with the relay slow or down.

### Bugs, worst first
Each was seen in a scene, from the start that TICKET.md gives (`Editions()` in src/switches.tests).

**1. Pressing Enter to search in "Switch to" can save a switch to a book that she didn't pick.**
- Input: also list "Biology" with no edition, with chapters 1 to 4 of 25 pages. Cy then reserves a Chemistry chapter of 200 pages. Ann ticks her four chapters and presses Switch book. She wants the 4th edition, so she types `biology` in the field that says "Search the books". It offers "Biology (4th)" and "Biology", with neither highlighted. She presses Enter.
- Right: nothing is saved. The ticket has her choose a book, see what that gives and then save, and she has only searched. If she types `4th` and presses Enter, she is rightly asked to choose a book.
- Seen: the form closes, and all four are switched to the book with no edition. Its preview had appeared under the open list as she typed the last letter. Her weeks go from March 8 and 15 to April 5 and 12, all late. Switching back leaves them there, since her seniority is gone.

**2. Correction emails can arrive out of order, so that the last one names the wrong edition.**
- Input: the relay is down. The transcriber changes Biology's edition from "3rd" to "5th", and five minutes later changes it back. The relay comes back a minute after that. It's the same if the relay comes back just before her second change.
- Right: Ann's last email agrees with how the book is listed. It asks her to check that this is still what her student needs, so she may switch or withdraw because of it, and lose her seniority.
- Seen: she gets "Biology (5th) is now listed as Biology (3rd).", and after it "Biology (3rd) is now listed as Biology (5th)." No more comes, and the book is the 3rd edition.

**3. The questions on a book's screen don't name its edition.** This is minor, since the heading behind them does.
- Input: the transcriber opens Biology (4th), and presses Remove book or removes chapter 1. Or she opens Biology (3rd), and reopens a finished chapter 1.
- Right: the question names the edition. NOTES.md says "Mail, questions and buttons name a chapter's edition, if it has one", and after a switch she removes one of two books with the same title.
- Seen: "Remove Biology and its chapters?", "Remove chapter 1?" and "Reopen chapter 1?".

### For the owner to decide
These may be as you want them, but each could hurt someone.
- **A switch can't be undone.** It gives up seniority, as the form and NOTES.md's open question say. So a teacher who picks the wrong book and switches straight back is still behind everyone who reserved after her: four weeks later, in bug 1's case.
- **The switch form doesn't say that an old chapter is in progress.** With 24 of Old 1's 25 pages done, Ann isn't told that she's giving up a chapter that's nearly ready. Withdrawing it would tell her that work has started.
- **Teachers can work out what a leaver had reserved.** When Ann is disabled, Old 1 to 4 vanish from Bo's open line. If he knows that she has left, he knows that they were hers.
- **An old edition can't be removed while a leaver has a request in it.** With Ann disabled, removing Old is refused, and only she can withdraw or switch.
- **An email that can't be sent for three days is lost.** With the relay down for 70 hours, Ann still heard that her chapter was finished. With 80, she never did.
- **A book can be listed twice if its apostrophe differs,** as in "Teacher's Guide" and "Teacher’s Guide", which a phone may type. Each chapter could then be transcribed twice. A control character in the title, or a zero-width space between a letter and its accent, gets through too.

## 2027-01-09, a second review, at 2ce40ba
I looked where the first review didn't, and found five bugs. None loses data, or is in the line's order, the weeks or who may change what. The code hasn't changed since the first review, and I don't repeat its findings.

### What I tried
- The transcriber's screens, in scenes and in Chromium: listing and correcting chapters, progress, reopening, the pace, Copies and People. That included odd numbers, slow and lost replies, 600 chapters in the line and 12,000 copies.
- Windows from 320 to 1280 wide, short ones as on a zoomed screen, half-typed and impossible dates, and a browser in another time zone.
- Accounts: expired and replaced invitations, being demoted or disabled with a tab open, Back after signing out, and two admins demoting each other at once. Nobody saw or did what they shouldn't.
- The built server with a relay that's slow, defers a mail or refuses it. Also a second server on the same data and a data file cut short, which both refuse to start.
- An upgrade from a build of 4cfb3ca, with a leaver, an invitation and mail still waiting. Nothing was lost.
- I couldn't try `stet deploy docker` or its backup tool, which need tools that weren't installed.

### Bugs, worst first
Bugs 1, 3 and 4 were seen in scenes that start from `Cast()` in src/cast.tests. Bugs 2 and 5 were seen in Chromium, on the built server.

**1. Searching Copies by a chapter's number can hide a copy that's owed, and show only those that were sent.**
- Input: the transcriber finishes Biology 1 and 2, and marks both of Ann's copies sent. Cy is still owed chapter 2. To see who needs that chapter, she searches Copies for `biology 2`.
- Right: Cy's copy of chapter 2 is listed, as "To send". Its row reads "Chapter 2: Cells" and "Biology (3rd)", and Copies is her only list of what she owes.
- Seen: just Ann's chapters 2 and 1, both sent, so it looks as if nobody is waiting for a copy. Searching for `Chapter 2`, `Biology (3rd)` or the note `Mia` gives "No results", though the rows show those words. Sorting by Chapter doesn't bring a chapter's copies together either: with two teachers, it gives 1, 2, 1, 2.

**2. At 300% zoom, a teacher can't read a book's chapters or her own.**
- Input: a teacher opens a book of 18 chapters, or My chapters, in a page of 427 by 233. That's one of 1280 by 700 at 300% zoom. It's the same at 320 by 256, which is 1280 by 1024 at 400%.
- Right: she can scroll through the chapters, read them and tick them. This is a braille service, and the style sheet itself says that some readers have low vision.
- Seen: the header, the bar with Reserve or Plan dates, and the links at the bottom all stay put as she scrolls. The chapters pass behind them, and show only through a gap of 12 pixels, which is less than a line of text. At 250%, a book's chapters get another 40 pixels.

**3. A correction's email says "Nothing has moved in the line" when that correction has moved it.**
- Input: Bo also reserves Biology 1. Ann plans Biology 2 to 4, needed by April 2 and able to wait until March 15. The transcriber then corrects Biology 1 in one save, from "Life" with 25 pages to "Living things" with 125.
- Right: Bo's email doesn't tell him that nothing has moved. It's all that he hears of the change, and it gives him no reason to look at his dates.
- Seen: it says "Nothing has moved in the line." But his Algebra 1 has gone from place 2 to place 5, and from the week of March 1 to March 29. Biology 1 has gone from March 1 to March 15.

**4. The book searches say that a listed book isn't there.** This is minor, since searching for the title alone finds it.
- Input: the transcriber lists Biology's "4th" edition. Ann presses Switch book and types `biology 4th`. Or, under Books, she types `Biology (4th)`, which is how the line and her mail name it.
- Right: both find the book. Each of the two searches finds it by the words that the other refuses.
- Seen: "No other book matches that." and "No book matches that."

**5. The staff's screens cut off addresses and links.** This is minor too.
- Input: invite deborah.jones@northfield.k12.example, and open People as an admin, in a window 390 wide. Or sign in as a transcriber called Margaret Robinson, with a copy to send, in one 853 wide, which is 1280 at 150% zoom.
- Right: the address can be read, since it's how staff spot a mistyped invitation or tell two teachers of one name apart. The header's links can be read too.
- Seen: "deborah.jones@northfield.k…", without her role or "invited". That row is also cut off at 1024 wide. In the header, the avatar covers most of the word "People", and "Sign out" runs off the edge.

### For the owner to decide
These may be as you want them, but each could hurt someone.
- **A teacher can never get a second copy of a chapter.** Once Ann's copy for Mia is sent, she can't withdraw that request or tick the chapter again. So she can't ask for it for next year's student, or to replace a lost copy.
- **Waiting can make a chapter late, and nobody is mailed.** Ann needs Biology 4 by April 2 and lets it wait until March 22, which gives it the week of March 15. Bo then reserves a chapter of 300 pages, which goes first, and hers moves to April 26. The form says that others go first, but not that they can push her weeks past her Monday.
- **A copy that's overdue isn't flagged.** With Biology 1 finished but unsent three days after Ann needed it, neither her list nor Copies says that it's late. Copies can't be sorted by that date.
- **An email that a full mailbox refuses is lost at once.** When the relay answered 552, the news that a chapter was finished was tried only once, and just the server's log said so.
- **One press makes a teacher an admin.** "Make admin" is next to "Disable" and asks nothing. That teacher can then read every note, and disable the other admins.
- **Reopening doesn't bring back the pages done.** A chapter that's finished by mistake with 20 of 25 pages done comes back with none, and the question doesn't say so.
- **Two people who list the same chapter at once can list it twice.** If chapter 5 is added while the transcriber is typing it too, her form's number changes to 6 with no notice, and hers is saved as chapter 6.
