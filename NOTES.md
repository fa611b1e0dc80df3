# Notes

## Open questions
- **What should happen to the requests of a teacher who has left?** The brief says that nobody can withdraw another teacher's request, and that's taken to include the transcriber and admins. So a disabled teacher's requests stay in the line, where they delay everyone's estimates and keep their chapters from being removed. Neither the line nor Copies shows that the teacher has left. The transcriber can work past them, but is asked each time. Disabling could instead withdraw their requests, or set them aside.
- **May the transcriber work out of order?** She may, since a print copy can be late. The page asks her first, and says how many chapters she would pass.
- **How much may a correction change?** Anything. So she can turn a reserved chapter into a different one, or its book into another edition. The requests keep their seniority, and their teachers aren't told. That could be refused, or mailed to them.
- **May a finished chapter be removed?** It may, once nobody has a request for it, and the question doesn't say that it's finished. If it's listed again, it takes up time again. It could be kept instead.
- **Should teachers be told when a chapter is reopened?** They aren't, though they've been emailed that it's ready. They get a second email when it's finished again.
- **How does she tell two teachers of one name apart?** The line and Copies show only names, and a name can't be changed once its invitation is accepted. They could show addresses too, or she could rename people.
- **Who may join?** Only people who are invited, since nobody could remove what a stranger had reserved.
- **Are a chapter's pages print pages or braille pages?** Either works, as long as the weekly pace counts the same kind.

## Rules that must always hold
Who may see and do what:
- A visitor sees nothing but the sign-in form.
- A teacher sees the books, the line, and how many teachers share each place. They reserve chapters, see their own dates, and withdraw their own requests.
- A teacher never sees who else asked for a chapter, or another teacher's note or date.
- The transcriber lists the books, sets her pace, marks chapters started and finished, and invites teachers. Nobody else can, apart from an admin, who also gives out roles.
- The transcriber sees who is waiting for each chapter, with their notes and dates. She doesn't reserve chapters.

The line:
- A chapter has one place in the line, and takes up time once, however many teachers want it.
- Chapters wait in the order of their earliest remaining request.
- Each teacher keeps only the seniority that they earned. A new request is junior to every earlier one, and a request is never backdated, handed to someone else or moved to another chapter.
- When a chapter's first requester withdraws, it falls back to the next requester's position. If there's none, it leaves the line.
- A chapter that has been started keeps its place, whoever withdraws. Those in progress are at the front, in the order that they were started or reopened, even if the clock is set back.
- A chapter goes from waiting to started to finished, and back, one step at a time. Correcting it never changes its stage, and only a finished chapter has a sent copy.
- Nobody can make, change or withdraw another teacher's request. Nor can a chapter be removed from under one.
- A teacher has at most one request for a chapter.
- A chapter's estimate is the first week by whose end the transcriber can finish it and everything ahead of it. It's never in the past.

## Other rules that a user would notice
- Chapters that are reserved together line up in the book's order. Reserving one again keeps the first request.
- Several chapters can be in progress at once.
- Only a chapter that a teacher wants can be started. One that was started by mistake can be put back, and then goes where its remaining requests put it. She's first told how many pages that clears, and if it would leave the line. If either changes meanwhile, it's refused.
- A finished chapter can still be reserved, and takes no more time. Each request for one is a copy that the transcriber owes, until she marks it sent. A request can't be withdrawn after that.
- A chapter that was marked finished by mistake can be reopened, unless a copy is marked sent. It's then in progress, with no pages done.
- A book can't be listed twice in one edition, nor a chapter's number twice in one book. Two books are the same if they read alike with their editions, whatever their case, doubled spaces or hidden characters.
- Mail, questions and buttons name a chapter's edition, if it has one.
- Typing and open questions stay when a chapter moves in the line or changes its week.
- A chapter that's reserved or in progress can be corrected, but not removed, and nor can its book.
- An invitation can be deleted until it's accepted, which ends its link. The transcriber can only delete a teacher's.
- A teacher who becomes a transcriber keeps their requests, and can still withdraw them.
- A week is named by its Monday, in the server's time zone. The pace is spread evenly from Monday to Friday, and only the working days that are left, today included, count toward this week.
- A chapter in progress counts in full, less the pages that the transcriber has marked done. There are no dates until she has set her pace.
- A request can have a needed-by date and a note. Neither moves it in the line, and editing them keeps its seniority. A new date can't be in the past.
- A request "may be late" if its date is before the Friday of its chapter's week, or has already passed, until the chapter is finished.
- This week and the next 27 can each have a pace of their own, including 0 for a week off.
- When a chapter is finished, each teacher who still wants it gets an email, unless their account is disabled.
