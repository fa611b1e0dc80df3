# Reviews

## 2027-01-09, at 9163f19
I found three bugs. None is in the line's order, the weeks or who may change what.

### What I tried
- The built server against a model written from NOTES.md, over 4,200 random steps and 13 kills: reserving, plans, switches, withdrawals, work, paces and leavers. Every line, week, date, note and refusal agreed, and saving gave what each preview showed.
- A visitor, another teacher and staff switching Ann's chapters, eight switches at once, and one repeated after a kill. Also dates from year 0 to 9999, the longest titles and notes, lookalike titles, and inviting someone again.
- The page, in scenes and in Chromium: the switch form at 1280 and 390 wide, with 28 books and with 300 chapters. Also reloads in mid-form, a double click, a minute of lost replies, a tab left open past midnight, and two teachers at one computer.
- Mail, with the relay slow or down.

### Bugs, worst first
Each was seen in a scene, from the start that TICKET.md gives (`Editions()` in src/switches.tests).

**1. Pressing Enter to search in "Switch to" can save a switch to a book that she didn't pick.**
- Input: also list "Biology" with no edition, with chapters 1 to 4 of 25 pages. Cy then reserves a Chemistry chapter of 200 pages. Ann ticks her four chapters and presses Switch book. She wants the 4th edition, so she types `biology` in the field that says "Search the books". It offers "Biology (4th)" and "Biology", with neither highlighted. She presses Enter.
- Right: nothing is saved. The ticket has her choose a book, see what that gives and then save, and she has only searched. If she types `4th` and presses Enter, she is rightly asked to choose a book.
- Seen: the form closes, and all four are switched to the book with no edition. Its preview had appeared under the open list as she typed the last letter. Her weeks go from March 8 and 15 to April 5 and 12, all late. Switching back leaves them there, since her seniority is gone.

**2. Correction emails can arrive out of order, so that the last one names the wrong edition.**
- Input: the relay is down. The transcriber changes Biology's edition from "3rd" to "5th", and five minutes later changes it back. The relay comes back a minute after that. It's the same if the relay comes back just before her second change.
- Right: Ann's last email agrees with how the book is listed. It asks her to check that this is still what her student needs, so she may switch or withdraw because of it, and lose her seniority.
- Seen: she gets "Biology (5th) is now listed as Biology (3rd).", and after it "Biology (3rd) is now listed as Biology (5th)." No more comes, and the book is the 3rd edition.

**3. The questions on a book's screen don't name its edition.** This is minor, since the heading behind them does.
- Input: the transcriber opens Biology (4th), and presses Remove book or removes chapter 1. Or she opens Biology (3rd), and reopens a finished chapter 1.
- Right: the question names the edition. NOTES.md says "Mail, questions and buttons name a chapter's edition, if it has one", and after a switch she removes one of two books with the same title.
- Seen: "Remove Biology and its chapters?", "Remove chapter 1?" and "Reopen chapter 1?".

### For the owner to decide
These may be as you want them, but each could hurt someone.
- **A switch can't be undone.** It gives up seniority, as the form and NOTES.md's open question say. So a teacher who picks the wrong book and switches straight back is still behind everyone who reserved after her: four weeks later, in bug 1's case.
- **The switch form doesn't say that an old chapter is in progress.** With 24 of Old 1's 25 pages done, Ann isn't told that she's giving up a chapter that's nearly ready. Withdrawing it would tell her that work has started.
- **Teachers can work out what a leaver had reserved.** When Ann is disabled, Old 1 to 4 vanish from Bo's open line. If he knows that she has left, he knows that they were hers.
- **An old edition can't be removed while a leaver has a request in it.** With Ann disabled, removing Old is refused, and only she can withdraw or switch.
- **An email that can't be sent for three days is lost.** With the relay down for 70 hours, Ann still heard that her chapter was finished. With 80, she never did.
- **A book can be listed twice if its apostrophe differs,** as in "Teacher's Guide" and "Teacher’s Guide", which a phone may type. Each chapter could then be transcribed twice. A control character in the title, or a zero-width space between a letter and its accent, gets through too.
