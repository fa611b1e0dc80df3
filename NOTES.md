# Notes

## Open questions
There are none.

## Rules that must always hold
Who may see and do what:
- A visitor sees nothing but the sign-in form.
- A teacher sees the books, the line, and how many teachers share each place. They reserve chapters, see their own dates, and withdraw their own requests.
- No screen or email tells a teacher who else asked for a chapter, or another teacher's address, note or needed-by date. The line's order may give away a Monday that a request can wait until, but never whose it is.
- The transcriber lists the books, sets her pace, marks chapters started and finished, and invites teachers. Nobody else can, apart from an admin, who also gives out roles.
- The transcriber sees who is waiting for each chapter, with their email addresses, notes and dates. She doesn't reserve chapters.

The line:
- A chapter has one place in the line, and takes up time once, however many teachers want it.
- A request stands unless it's withdrawn or set aside, and a teacher wants a chapter while theirs stands, even if it can wait.
- A request may have a Monday that it can wait until. It's never after the request's needed-by date.
- Each place behind the chapters in progress is filled in turn, from the requests that stand for waiting chapters not yet placed. Its week is the one in which its first page would be done, or this week if there's no pace. It goes to the earliest request that has no Monday, or whose Monday is that week's or before. If there's none, it goes to the one with the soonest Monday, and the earliest among equals. So waiting never leaves the transcriber idle, or takes a chapter out of the line.
- If a request isn't waiting for a later week than this one, each chapter ahead of its own is in progress or has an earlier request that stands.
- Waiting never gains or loses seniority. Once its Monday comes, a request counts exactly like one that never had one.
- While an account is disabled, its requests are set aside, even if an earlier version disabled it. They hold no place and take no time. Enabling it brings each back exactly as it was, with its seniority, Monday, date and note.
- Each teacher keeps only the seniority that they earned. A new request is junior to every earlier one, and a request is never backdated, handed to someone else or moved to another chapter.
- When the teacher whose request gave a chapter its place withdraws or is disabled, it goes where the remaining requests put it. If there are none, it leaves the line.
- A chapter that has been started keeps its place, whoever withdraws or is disabled. Those in progress are at the front, in the order that they were started or reopened, even if the clock is set back.
- A chapter goes from waiting to started to finished, and back, one step at a time. Correcting it never changes its stage, and only a finished chapter has a sent copy.
- Nobody can make, change, switch or withdraw another teacher's request, or make it wait, by disabling them or in any other way. Nor can a chapter be removed from under one, even one that's set aside.
- A finished chapter is never removed, and nor is its book, or it could be listed and transcribed again.
- A teacher has at most one request for a chapter.
- A switch to another book changes all of the ticked chapters or none, and loses none of their dates or notes.
- Only the form's Switch button saves a switch, by mouse, touch or keyboard. Nothing that's done in "Switch to" does, and Enter on a highlighted book only chooses it.
- Each teacher gets their corrections, of books and chapters alike, in the order that they were made, after an outage, a restart or an upgrade too. One that's given up doesn't stop those after it.
- A search of Copies lists just the copies that have every word searched for, and never hides one that does.
- A chapter's estimate is the first week by whose end the transcriber can finish it and everything ahead of it. It's never in the past.

## Other rules that a user would notice
- Chapters that are reserved together line up in the book's order. Reserving one again keeps the first request.
- Several chapters can be in progress at once. The transcriber may work out of order, but the page asks her first, and says how many chapters she would pass.
- A chapter's pages may be print or braille pages, as long as the weekly pace counts the same kind.
- A request that's set aside doesn't count in how many teachers want a chapter, in a forecast, or in what someone is told before withdrawing or putting back. It's never "may be late".
- The transcriber sees such a request, marked "Has left", on a chapter that's in the line and under Copies. A leaver's unsent copy comes after those that she owes, and isn't in the count of copies to send. She may still mark it sent.
- On a book's screen, the transcriber and admins see "Has left" where only leavers reserved a chapter. Teachers see "Nobody".
- A search of Copies looks in the chapter and book as the row shows them, and in the teacher's name, address and note, but not in dates or badges. Words can be in any order, and case and accents are ignored. Part of a word is enough, except that a word of digits alone finds only that number with no letter or digit beside it.
- Sorting Copies by Chapter goes by book, edition and then chapter number. A book with no edition comes first, and the 2nd comes before the 12th.
- Only a chapter that a teacher wants can be started. One that was started by mistake can be put back, and then goes where its remaining requests put it. She's first told how many pages that clears, and if it would leave the line. If either changes meanwhile, it's refused.
- A finished chapter can still be reserved, and takes no more time. Each request that stands for one is a copy that the transcriber owes, until she marks it sent. A request can't be withdrawn after that.
- A chapter that was marked finished by mistake can be reopened, unless a copy is marked sent. It's then in progress, with no pages done.
- A book can't be listed twice in one edition, nor a chapter's number twice in one book. Two books are the same if they read alike with their editions, whatever their case, doubled spaces or hidden characters.
- Mail, questions and buttons name a chapter's edition, if it has one.
- Typing and open questions stay when a chapter moves in the line or changes its week.
- A chapter that's reserved, in progress or finished can be corrected, but not removed, and nor can its book. If it's finished, the refusal says so. One that nobody has a request for can be reopened, put back and then removed.
- An invitation can be deleted until it's accepted, which ends its link. The transcriber can only delete a teacher's.
- A teacher who becomes a transcriber keeps their requests, and can still withdraw them.
- A week is named by its Monday, in the server's time zone. The pace is spread evenly from Monday to Friday, and only the working days that are left, today included, count toward this week.
- A chapter in progress counts in full, less the pages that the transcriber has marked done. There are no dates until she has set her pace.
- A request can have a needed-by date and a note. Neither moves it in the line, and editing them keeps its seniority. A new date can't be in the past.
- A teacher sets, changes or clears a request's Monday when reserving or later. A new one can't be before this week's. Until it comes, it shows under My chapters, and to the transcriber on the line, even if the chapter is started. A preview shows it through its own week. After that, or while the chapter is finished, it's only in the request's Edit form. One that has gone by doesn't stop other changes.
- Before withdrawing from a shared waiting chapter, a teacher is told that it may fall back if their request gave it its place, and otherwise that it keeps its place. Neither message says who asked first.
- A teacher can plan several chapters at once, when reserving them or by ticking their own unfinished chapters of one book under My chapters. They give the first one's needed-by date, its Monday or both, and from 0 to 8 weeks between chapters. Each further ticked chapter, in the book's order, gets dates that many weeks after the one before.
- Under My chapters, a plan's blank date leaves each request's own, notes are kept, and a plan with neither date is refused. When reserving, a ticked chapter that's finished takes its turn in the dates. So does one that the teacher has reserved meanwhile, though it keeps its own.
- Before saving a plan, they see each chapter's dates, its week and whether it may be late. If nothing else changes, saving gives just those weeks. If any chapter is refused, or has been withdrawn or finished meanwhile under My chapters, none is saved, and they're told why.
- A teacher can switch their ticked, unfinished chapters of one book to any other listed book. Each request is withdrawn, and that book's chapter of the same number is reserved with the same needed-by date, Monday and note, even if a date has gone by. The new requests are junior to all earlier ones, even if they switch straight back, and line up in the book's order. No email is sent.
- An old chapter that's in progress carries on without them. A new one may be at any stage, and if it's finished they're owed a copy. A teacher who has become a transcriber can't switch, since that reserves chapters.
- Before saving a switch, they see each chapter's old and new title, its dates, the new one's week and whether it may be late. If nothing else changes, saving gives just those weeks.
- A switch is refused if the other book has no chapter of a ticked number, if they've already reserved that one, or if a ticked chapter was withdrawn or finished meanwhile. They're told why, with the lowest number that's at fault unless one was withdrawn.
- The buttons of the forms that reserve, plan and switch stay in view while the rest scrolls, on a phone too.
- On a book's screen and under My chapters, what stays put covers at most half of the window's height, down to 427 by 233 and 320 by 256. So the bar with Reserve or Plan dates stays in view only in a window that's at least 640 high, or 832 wide and 448 high, and then shows up to three lines of its heading. Otherwise it comes after the list. On any screen under 448 high, the header scrolls away.
- A request "may be late" if its date is before the Friday of its chapter's week, or has already passed, until the chapter is finished.
- This week and the next 27 can each have a pace of their own, including 0 for a week off.
- Each teacher who wants a chapter gets an email whenever it's finished, and one that it isn't ready after all whenever it's reopened. If either is held up until it's no longer true, it's dropped.
- When a chapter's number or title changes, or its book's title or edition, each teacher who wants it and whose copy isn't sent gets an email with the old name and the new. Correcting a book sends a teacher just one. If the same save changed the page count, it gives the old count and the new, and asks them to check their weeks. A new page count alone, or saving with no change, sends none.
- A correction's email is given up if the mail server refuses it for good, or once it has failed for three days in which that teacher had no new correction.
- A disabled account gets none of those emails, and no summary once it's enabled again. A change that's refused sends none.
