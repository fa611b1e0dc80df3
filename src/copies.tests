import calls { Seen }
import tasks
import test_tabs { BrowserTab, css, role }
import server/scenarios { TestClient, anonymous, as_user, checkpoint, last_as_reply, wait }
import ../share/titles
import ./account
import ./books { BookDetails }
import ./chapters { ChapterDetails }
import ./main { play }
import ./needs { NeedDetails }
import ./people
import ./requests
import ./reservations
import ./reset
import ./work
import ./scenes/dates { day }
import ./scenes/desk { complete }
import ./scenes/listing { list_book, open_book }
import ./scenes/mailbox { code_mailed_to }
import ./scenes/starts { Cast, three_teachers }
import ./scenes/teachers { ask_for, give_up, no_need, reservation }
import ./scenes/the_line { line_of }
import ./scenes/users { joined, signed_in, transcriber }

with scenarios

test "each teacher of a finished chapter is owed a copy, even one who asks later" with test_tabs {
  play(() => {
    tess = transcriber()
    (ann, bo, _, biology) = three_teachers(tess)
    expect tess.open_tab("/copies").is_visible("Copies appear here as you finish chapters.")
    complete(tess, biology.chapter(1))
    ask_for(bo, biology, [1])
    tab = tess.open_tab("/copies")
    expect tab.texts(css("td.teacher .requester")) == ["Ann", "Cy", "Bo"]
    expect tab.texts(css("nav .badge")) == ["3"]

    tab.click("Mark sent: Biology, chapter 1, to Ann, ann@example.com")
    expect tab.texts(css("td.teacher .requester")) == ["Cy", "Bo", "Ann"]
    expect tab.texts(css("td.sent")) == ["To send", "To send", "Mar 1, 2027"]
    expect tab.texts(css("nav .badge")) == ["2"]
    expect ann.open_tab("/mine").texts(css("td.ready")) == ["Sent Mar 1, 2027"]

    tab.click("Mark unsent: Biology, chapter 1, to Ann, ann@example.com")
    expect ann.open_tab("/mine").texts(css("td.ready")) == ["Now"]
  })
}

test "the transcriber can search the copies by edition" with test_tabs {
  play(() => {
    (tess, ann) = (transcriber(), joined("Ann"))
    for edition in ["3rd", "4th"] {
      biology = list_book(tess, "Biology", [24], edition: edition, titles: ["Cells"])
      ask_for(ann, biology)
      complete(tess, biology.chapter(1))
    }

    tab = tess.open_tab("/copies")
    tab.type("Search", "4th")
    wait(1s)
    expect tab.texts(css("td.chapter small")) == ["Biology (4th)"]
  })
}

fn pat_lee(tess: TestClient, email: Str) -> TestClient {
  since = checkpoint()
  tess.send(Server.people.invite("Pat Lee", email, :teacher))
  anonymous().send(Server.reset.set_password(code_mailed_to(email, since), "a-password"))
  as_user(email).with_login(anonymous().post_call(Server.account.sign_in(email, "a-password")))
}

test "the transcriber tells two teachers of one name apart, and neither hears of the other"
    with test_tabs {
  play(() => {
    (tess, emails) = (transcriber(), ["pat@north.example", "pat@south.example"])
    (biology, pats) = (list_book(tess, "Biology", [25]), emails.map(it => pat_lee(tess, it)))
    for pat in pats { ask_for(pat, biology) }
    (tab, their_tabs, since) =
      (tess.open_tab("/"), pats.map(pat => pat.open_tab("/")), checkpoint())
    expect tab.texts(css(".requester")) == ["Pat Lee", "Pat Lee"]
    expect tab.texts(css(".requesters .email")) == ["pat@north.example", "pat@south.example"]
    expect signed_in("admin").open_tab("/").texts(css(".email")) == tab.texts(css(".email"))

    complete(tess, biology.chapter(1))
    tab.visit("/copies")
    tab.type("Search", "south")
    wait(1m)
    expect tab.texts(css("td.teacher .email")) == ["pat@south.example"]
    tab.click("Mark sent: Biology, chapter 1, to Pat Lee, pat@south.example")
    expect pats.map(pat => reservation(pat, 1).sent_at is none) == [true, false]

    for i, theirs in their_tabs {
      for link in ["My chapters", "Books", "Biology"] { theirs.click(link) }
      expect not theirs.received_text().contains(emails[1 - i])
      expect not last_as_reply(since.outgoing_calls("MAIL {emails[i]}")).contains(emails[1 - i])
    }
  })
}

test "marking a copy sent again, from an old screen, keeps the time that it went" {
  play(() => {
    tess = transcriber()
    (ann, _, _, biology) = three_teachers(tess)
    complete(tess, biology.chapter(1))
    sending = Server.copies.mark_sent(reservation(ann, 1).withdrawal.ticket)
    tess.send(sending)
    sent_at = reservation(ann, 1).sent_at
    wait(1m)
    tess.send(sending)
    expect sent_at is not none and reservation(ann, 1).sent_at == sent_at
  })
}

test "a copy that's sent can't be withdrawn, and one that's withdrawn can't be sent"
    with test_tabs {
  play(() => {
    tess = transcriber()
    (ann, _, cy, biology) = three_teachers(tess)
    complete(tess, biology.chapter(1))
    (anns, cys) = (reservation(ann, 1).withdrawal, reservation(cy, 1).withdrawal)
    tess.send(Server.copies.mark_sent(anns.ticket))
    expect not ann.open_tab("/mine").is_visible("Withdraw Biology, chapter 1")
    expect ann.send(Server.reservations.withdraw(Seen.of(anns))) fails e
      and e.message.contains("already been sent")
    give_up(cy, 1)
    expect tess.send(Server.copies.mark_sent(cys.ticket)) fails e
      and e.message == "That request has been withdrawn."
  })
}

test "a chapter that was finished by mistake is reopened, unless a copy has gone" with test_tabs {
  play(() => {
    tess = transcriber()
    (ann, _, _, biology) = three_teachers(tess)
    sending = Server.copies.mark_sent(reservation(ann, 1).withdrawal.ticket)
    complete(tess, biology.chapter(1))
    tab = open_book(tess, "Biology")
    tab.click("Reopen chapter 1")
    tab.click("Reopen")
    expect line_of(ann) == ["Biology 1, 2, 3"]
    expect tess.send(sending) fails e and e.message.contains("isn't finished")
    expect tess.send(Server.work.reopen(biology.chapter(2))) fails e
      and e.message.contains("isn't finished")

    tess.send(Server.work.finish(biology.chapter(1)))
    tess.send(sending)
    expect tess.send(Server.work.reopen(biology.chapter(1))) fails e
      and e.message.contains("has been sent")
  })
}

test "if sending a copy races a reopening or a withdrawal, just one of them happens" {
  is_reopening = each(true, false)
  play(() => {
    tess = transcriber()
    (ann, _, _, biology) = three_teachers(tess)
    complete(tess, biology.chapter(1))
    withdrawal = reservation(ann, 1).withdrawal
    (rival, call) = if is_reopening {
      (copy tess, Server.work.reopen(biology.chapter(1)))
    } else {
      (copy ann, Server.reservations.withdraw(Seen.of(withdrawal)))
    }

    simulate(only: [], () => {
      (sending, other) = tasks.all(
        () => tess.post_call(Server.copies.mark_sent(withdrawal.ticket)).status(),
        () => rival.post_call(call).status(),
      )

      expect (sending, other) is (200, 400) | (400, 200) | (404, 200)
      sent = tess.send(Server.copies.list()).filter(it => it.sent_at is not none)
      expect sent.size == Int(sending == 200)
      is_reopened = is_reopening and other == 200
      expect line_of(tess) == [if is_reopened { "Biology 1, 2, 3" } else { "Biology 2, 3" }]
    })
  })
}

test "a teacher can't see or mark the copies, or reopen a chapter" {
  play(() => {
    tess = transcriber()
    (ann, _, _, biology) = three_teachers(tess)
    complete(tess, biology.chapter(1))
    ticket = reservation(ann, 1).withdrawal.ticket
    expect ann.send(Server.copies.list()) fails e and e.kind is :forbidden
    expect ann.send(Server.copies.unsent_count()) fails e and e.kind is :forbidden
    for call in [
      Server.copies.mark_sent(ticket),
      Server.copies.mark_unsent(ticket),
      Server.work.reopen(biology.chapter(1)),
    ] {
      expect ann.send(call) fails e and e.kind is :forbidden
    }
  })
}

// ## Searching and sorting

fn search_for(tab: BrowserTab, words: Str) {
  tab.type("Search", words)
  wait(1s)
}

// Each row's chapter and teacher, as in "Chapter 2 Cy".
fn copies_shown(tab: BrowserTab) -> List<Text> {
  teachers = tab.texts(css("td.teacher .requester"))
  chapters = tab.texts(css("td.chapter strong"))
  List.filled_by(chapters.size, at => "{chapters[at].cut(':').0} {teachers[at]}")
}

// Biology 1, 2 and Bo's chapter 12 are finished, and Ann's two copies are sent.
fn open_four_copies() -> BrowserTab {
  Cast { tess, ann, bo, biology, .. } = Cast()
  tess.send(Server.chapters.add(biology.id, ChapterDetails {
    number: 12,
    title: "Birds",
    pages: 25,
  }))

  birds = copy tess.send(Server.books.one(biology.id)).chapters[4].chapter.id
  bo.send(Server.requests.reserve(biology.id, [birds], no_need))
  for id in biology.chapter_ids[..2] + [birds] { complete(tess, id) }
  for number in 1..=2 {
    tess.send(Server.copies.mark_sent(reservation(ann, number).withdrawal.ticket))
  }

  tess.open_tab("/copies")
}

test "a search by a chapter's number lists the copy that's still to send" with test_tabs {
  play(() => {
    tab = open_four_copies()
    for words in ["biology 2", "Chapter 2", "2 BIOL"] {
      search_for(tab, words)
      expect copies_shown(tab) == ["Chapter 2 Cy", "Chapter 2 Ann"]
      expect tab.texts(css("td.sent")) == ["To send", "Mar 1, 2027"]
    }

    others: List<(Text, List<Text>)> = [
      ("Biology (3rd)", ["Chapter 2 Cy", "Chapter 12 Bo", "Chapter 2 Ann", "Chapter 1 Ann"]),
      ("mia", ["Chapter 2 Ann", "Chapter 1 Ann"]),
      ("12", ["Chapter 12 Bo"]),
      ("cy@example.com", ["Chapter 2 Cy"]),
      ("biology 3", []),
      ("2027", []),
    ]
    for (words, expected) in others {
      search_for(tab, words)
      expect copies_shown(tab) == expected
    }
  })
}

test "sorting by Chapter brings a chapter's copies together" with test_tabs {
  play(() => {
    tab = open_four_copies()
    tab.click(role(:button, "Chapter"))
    expect copies_shown(tab) == ["Chapter 1 Ann", "Chapter 2 Cy", "Chapter 2 Ann", "Chapter 12 Bo"]
  })
}

test "a search goes with the Teacher filter, which still offers everyone" with test_tabs {
  play(() => {
    tab = open_four_copies()
    search_for(tab, "12")
    tab.click("Filter by Teacher")
    expect tab.count(role(:checkbox)) == 3
    tab.click(role(:checkbox, "Ann"))
    expect copies_shown(tab) == [] and tab.is_visible("No results")
    search_for(tab, "2")
    expect copies_shown(tab) == ["Chapter 2 Ann"]
    tab.click("Reset")
    expect copies_shown(tab).size == 4 and tab.value("Search") == ""
  })
}

test "a search covers every page, and letters of any alphabet" with test_tabs {
  play(() => {
    (tess, ann) = (transcriber(), joined("Ann"))
    geography = list_book(tess, "Géographie Ж7", List.filled(27, 25))
    ask_for(ann, geography)
    for id in geography.chapter_ids { complete(tess, id) }
    tab = tess.open_tab("/copies")
    search_for(tab, "GEOGRAPHIE\u{a0}ж 27")
    expect copies_shown(tab) == ["Chapter 27 Ann"]
    tab.click("Reset")
    tab.click("Next page")
    search_for(tab, "7")
    expect copies_shown(tab) == ["Chapter 7 Ann"]
  })
}

// These two are in the order that sorting by Chapter should give.
const shelf = [
  BookDetails { title: "Algebra 2", edition: "" },
  BookDetails { title: "Biology", edition: "" },
  BookDetails { title: "Biology", edition: "2nd" },
  BookDetails { title: "Biology", edition: "12th, 2027" },
  BookDetails { title: "Biology 1", edition: "3rd" },
]

const contents = [
  ChapterDetails { number: 1, title: "Life in 3D", pages: 25 },
  ChapterDetails { number: 2, title: "Cells", pages: 25 },
  ChapterDetails { number: 12, title: "Birds: 1-21", pages: 25 },
  ChapterDetails { number: 121, title: "CO2", pages: 25 },
]

const notes: List<Text> = ["", "For Mia", "Room 12b, 100%", "Mar's set of 3"]

data DrawnCopy { book: u8, chapter: u8, is_anns: Bool, note: u8, is_sent: Bool }

// The whole of a word that's on the screen, or a part of it.
data DrawnWord { which: u8, start: u8, size: u8, is_upper: Bool }

fn pick<T: Copy + Owned>(choices: [T], which: u8) -> T { choices[Int(which) % choices.size] }

fn open_drawn_copies(drawn: [DrawnCopy]) -> BrowserTab {
  (tess, ann, bo) = (transcriber(), joined("Ann"), joined("Bo"))
  book_ids = shelf.reversed().map(it => tess.send(Server.books.add(it)))
  var chapter_ids = Map<(Text, Int), Text>()
  for DrawnCopy { book, chapter, is_anns, note, is_sent } in drawn {
    (book_id, details) = (pick(book_ids, book), pick(contents, chapter))
    is_new = not chapter_ids.has((book_id, details.number))
    if is_new { tess.send(Server.chapters.add(book_id, details)) }
    rows = tess.send(Server.books.one(book_id)).chapters
    id = copy rows.filter(it => it.chapter.details == details)[0].chapter.id
    chapter_ids[(book_id, details.number)] = id
    teacher = if is_anns { ann } else { bo }
    need = NeedDetails { needed_by: day("2027-03-12"), note: pick(notes, note) }
    teacher.send(Server.requests.reserve(book_id, [id], need))
    if is_new { complete(tess, id) }
    ticket = tess.send(Server.copies.list()).map(it => it.ticket).max() else panic("one is owed")
    if is_sent { tess.send(Server.copies.mark_sent(ticket)) }
  }

  tess.open_tab("/copies")
}

// What each row shows, apart from its dates and its button.
fn searchable_rows(tab: BrowserTab) -> List<Text> {
  (chapters, teachers) = (tab.texts(css("td.chapter")), tab.texts(css("td.teacher")))
  needs = tab.texts(css("td.needed")).map(it => it.replace("Mar 12, 2027", ""))
  List.filled_by(chapters.size, at => "{chapters[at]} {teachers[at]} {needs[at]}")
}

// The rule in the owner's words. Everything here is ASCII.
fn shows_word(row: Str, word: Str) -> Bool {
  (text, wanted) = (" {row} ".lower_ascii(), word.lower_ascii())
  is_number = wanted.bytes.all(it => it.is_digit())
  for at in 1..text.size - wanted.size {
    beside = [text[at - 1], text[at + wanted.size]]
    is_alone = not beside.any(it => it is 'a'..='z' | '0'..='9')
    if text[at..].starts_with(wanted) and (is_alone or not is_number) { return true }
  }

  false
}

test "a search lists just the copies that show each of its words" (
  drawn: [DrawnCopy; 6],
  searches: [([DrawnWord; 3], u8); 8],
) with test_tabs {
  set_time_limit(5m)
  play(() => {
    tab = open_drawn_copies(drawn)
    rows = searchable_rows(tab)
    on_screen = Set.of(tab.texts(css("tbody td")).join(" ").words().map(it => Text(it))).keys()
    numbers: List<Text> = ["1", "2", "3", "12", "21", "100", "121", "2027"]
    for number in numbers {
      search_for(tab, number)
      expect searchable_rows(tab) == rows.filter(row => shows_word(row, number))
    }

    for (choices, count) in searches {
      words = choices[..1 + Int(count) % 3].map(it => {
        whole = pick(on_screen, it.which)
        part = whole[Int(it.start) % whole.size..]
        word = part[..part.size - Int(it.size) % part.size]
        if it.is_upper { word.upper_ascii() } else { Text(word) }
      })

      search_for(tab, words.join(" "))
      expect searchable_rows(tab) == rows.filter(row => words.all(word => shows_word(row, word)))
    }
  })
}

test "sorting by Chapter goes by book, edition and number, either way" (drawn: [DrawnCopy; 8])
    with test_tabs {
  set_time_limit(5m)
  in_order = shelf.flat_map(book => {
    name = titles.with_edition(book.title, book.edition)
    contents.map(it => "Chapter {it.number}: {it.title} {name}")
  })

  play(() => {
    tab = open_drawn_copies(drawn)
    expected = tab.texts(css("td.chapter")).sorted_by(it => in_order.find(it) else panic("listed"))
    tab.click(role(:button, "Chapter"))
    expect tab.texts(css("td.chapter")) == expected
    tab.click(role(:button, "Chapter"))
    expect tab.texts(css("td.chapter")) == expected.reversed()
  })
}
