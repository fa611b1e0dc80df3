# Notes

## Open questions
There are none.

## Rules that must always hold
SPEC.md gives the first ones: a chapter has one place and takes up time once, it falls back when its first requester withdraws unless work has started, and nobody can withdraw another teacher's request.

Who may see and do what:
- A visitor sees nothing but the sign-in form, and nobody can join uninvited.
- A teacher sees the books, the line, and how many teachers share each place. No screen or email tells them who else asked for a chapter, or another teacher's address, note or needed-by date. The line's order may give away a Monday, but never whose it is.
- Only the transcriber or an admin lists books, sets the pace, marks work and invites teachers. They see who is waiting, with their addresses, notes and dates, and don't reserve chapters. Only an admin gives out roles.
- Nobody can make, change or switch another teacher's request, or make it wait, by disabling them or in any other way.

Requests:
- A request *stands* unless it's withdrawn or set aside, and a teacher *wants* a chapter while theirs stands. A teacher has at most one request for a chapter.
- A new request is junior to every earlier one. None is ever backdated, handed to someone else or moved to another chapter.
- A request may have a *Monday* that it can wait until, which is never after its needed-by date. Waiting never gains or loses seniority, and once its Monday comes, a request counts exactly like one that never had one.
- While an account is disabled, its teacher is a *leaver* and their requests are *set aside*. These hold no place, take no time, aren't counted in anything that a teacher is told, and are never late. Enabling the account brings each back exactly as it was.
- A switch to another book changes all of the ticked chapters or none, and loses none of their dates or notes. Only the form's Switch button saves one: nothing that's done in "Switch to" does, and Enter on a highlighted book only chooses it.

The line:
- Chapters in progress are at the front, in the order that they were started or reopened, even if the clock is set back. They keep their places, whoever withdraws or is disabled.
- Each later place is filled in turn, from the requests that stand for waiting chapters not yet placed. It goes to the earliest request that has no Monday, or whose Monday is no later than the week in which the place's first page would be done (this week, if there's no pace). If there's none, it goes to the one with the soonest Monday, and the earliest among equals. So waiting never leaves the transcriber idle, and a waiting chapter leaves the line only when nobody wants it.
- If a request isn't waiting for a later week than this one, each chapter ahead of its own is in progress or has an earlier request that stands.
- A chapter's estimate is the first week by whose end the transcriber can finish it and everything ahead of it. It's never in the past.

Chapters, copies and mail:
- A chapter goes from waiting to started to finished, and back, one step at a time. Correcting it never changes its stage, and only a finished chapter has a sent copy.
- A chapter that's in progress, is finished or has a request, even one that's set aside, is never removed, and nor is its book. If it's finished, the refusal says so.
- A search of Copies lists just the copies that have every word searched for, in any order, and whatever its case or accents. It looks in the chapter and book as the row shows them, and in the teacher's name, address and note, but not in dates or badges. Part of a word is enough, except that a word of digits alone finds only that number with no letter or digit beside it.
- Each teacher gets their corrections in the order that they were made, after an outage, a restart or an upgrade too. One that's given up doesn't stop those after it.

## Other rules that a user would notice
Books and people:
- A book can't be listed twice in one edition, nor a chapter's number twice in one book. Two books are the same if they read alike with their editions, whatever their case, doubled spaces or hidden characters.
- Mail, questions and buttons name a chapter's edition, if it has one, except on a book's own screen, where only the heading does.
- An invitation can be deleted until it's accepted, which ends its link. The transcriber can only delete a teacher's.
- A teacher who becomes a transcriber keeps their requests and can withdraw them, but can't switch them.
- Staff see a leaver's request marked "Has left" on the line and under Copies, and on a book's screen where only leavers reserved a chapter, which teachers see as "Nobody". It isn't counted in how many want a chapter, or in what she's told before putting one back. A leaver's unsent copy comes after those that she owes and isn't counted with them, though she may mark it sent.

Weeks and work:
- A week is named by its Monday, in the server's time zone. The pace is spread evenly from Monday to Friday, and only the working days that are left, today included, count toward this week. This week and the next 27 can each have a pace of their own, including 0.
- There are no dates until the pace is set. A chapter in progress counts in full, less the pages marked done. Pages may be print or braille, as long as the pace counts the same kind.
- Only a chapter that a teacher wants can be started, and several can be in progress at once. Before she starts one out of order, the page asks her, and says how many it would pass.
- A chapter in progress can be put back, and goes where its requests put it. She's first told how many pages that clears, and if it would leave the line. If either changes meanwhile, it's refused.
- A finished chapter can be reopened, with no pages done, unless a copy is marked sent.
- A finished chapter can still be reserved, and takes no more time. Each request that stands for one is a copy that she owes until she marks it sent, and it can't be withdrawn after that.
- Sorting Copies by Chapter goes by book, edition and number. No edition comes first, and the 2nd comes before the 12th.

Reserving, planning and switching:
- Chapters that are reserved or switched together line up in the book's order. Reserving one again keeps the first request.
- A request's needed-by date, note and Monday can be given when reserving, and changed or cleared later with no loss of seniority. The date and the note don't move it in the line. A new date can't be in the past, nor a new Monday before this week's, but one that has gone by stops no other change.
- Until its chapter is finished, a request "may be late" if its date has passed or is before the Friday of the chapter's week.
- A Monday shows under My chapters, and to the transcriber on the line, until it comes, even if the chapter is started. A preview shows it through its own week. After that, or while the chapter is finished, it's only in the request's Edit form.
- Before withdrawing from a shared waiting chapter, a teacher is told that it may fall back if their request gave it its place, and otherwise that it keeps its place.
- A plan gives the first ticked chapter a needed-by date, a Monday or both, and each further one, in the book's order, gets dates from 0 to 8 weeks after the one before. When reserving, a ticked chapter that's finished takes its turn, and so does one that the teacher has reserved meanwhile, though it keeps its own dates. Under My chapters, a blank date leaves each request's own, notes are kept, and a plan with neither date is refused.
- A switch withdraws each ticked request, and reserves the chapter of that number in any other listed book, at whatever stage, with the same dates and note, even if a date has gone by. These are new requests, and no email is sent. It's refused if that book lacks one of the numbers, or they've already reserved that chapter.
- Under My chapters, a plan or a switch takes a teacher's own unfinished chapters of one book. If any chapter of a reservation, a plan or a switch is refused, or one under My chapters was withdrawn or finished meanwhile, none is saved. They're told why, with the lowest number that's at fault unless one was withdrawn.
- Before reserving, planning or switching, a preview shows each chapter's dates, its week, whether it may be late and, in a switch, its old and new title. If nothing else changes, saving gives just those weeks.

Mail:
- Each teacher who wants a chapter gets an email whenever it's finished, and whenever it's reopened. If one is held up until it's no longer true, it's dropped.
- When a chapter's number or title changes, or its book's title or edition, each teacher who wants it and whose copy isn't sent gets one email with the old name and the new. If the same save changed the page count, it gives both counts and asks them to check their weeks. A new page count alone sends none, and nor does a save that changes nothing or is refused.
- A correction's email is given up if the mail server refuses it for good, or once it has failed for three days in which that teacher had no new correction.
- A leaver gets none of these, and no summary once they're enabled again.

The page:
- Typing and open questions stay when a chapter moves in the line or changes its week.
- The buttons of the forms that reserve, plan and switch stay in view while the rest scrolls, on a phone too.
- On a book's screen and under My chapters, what stays put covers at most half of the window's height, down to 427 by 233 and 320 by 256. So the bar with Reserve or Plan dates stays in view, with up to three lines of its heading, only in a window that's at least 640 high, or 832 wide and 448 high. Otherwise it comes after the list. On any screen under 448 high, the header scrolls away.
