#!/usr/bin/env python3
# With 4,000 chapters and 120,000 requests, half of which can wait, the built server's line has to
# answer within a second. This also prints how long the other calls that work out the line take.
import datetime, http.client, json, os, re, subprocess, tempfile, time, uuid

PORT = int(os.environ["PORT"])
PASSWORD = "a-long-password"
BOOKS, CHAPTERS, TEACHERS = 4, 1000, 30


def until(what, attempt):
    for _ in range(600):
        try:
            if found := attempt():
                return found
        except ConnectionError:
            pass
        time.sleep(0.1)
    raise SystemExit(f"gave up waiting for {what}")


class Client:
    cookie = ""

    def call(self, export, /, **arguments):
        connection = http.client.HTTPConnection("127.0.0.1", PORT, timeout=60)
        began = time.monotonic()
        connection.request("POST", f"/_calls/{export}", json.dumps(arguments), {
            "Content-Type": "application/json",
            "Cookie": self.cookie,
            "Idempotency-Key": str(uuid.uuid4()),
            "Origin": f"http://127.0.0.1:{PORT}",
        })
        reply = connection.getresponse()
        body = reply.read()
        self.seconds = time.monotonic() - began
        connection.close()
        assert reply.status == 200, (export, reply.status, body[:300])
        if cookies := reply.headers.get_all("Set-Cookie"):
            self.cookie = "; ".join(cookie.split(";")[0] for cookie in cookies)
        return json.loads(body)

    # The best of a few tries, since other tests may be running.
    def timed(self, label, export, /, tries=5, **arguments):
        times = []
        for _ in range(tries):
            result = self.call(export, **arguments)
            times.append(self.seconds)
        self.seconds = min(times)
        print(f"{label}: {self.seconds * 1000:.0f} ms")
        return result


def signed_in(email):
    client = Client()
    client.call("account/sign_in", email=email, password=PASSWORD)
    return client


def invited(admin, log, count):
    email = f"teacher{count}@example.com"
    admin.call("people/invite", name=f"Teacher {count}", email=email, role="teacher")
    codes = until("a mail", lambda: re.findall(r"/reset#([\w.-]+)", open(log).read())[count:])
    Client().call("reset/set_password", code=codes[0], password=PASSWORD)
    return signed_in(email)


def monday(weeks):
    today = datetime.date.today()
    return str(today + datetime.timedelta(days=7 * weeks - today.weekday()))


def listed(admin, title):
    id = admin.call("books/add", details={"title": title, "edition": ""})
    for number in range(CHAPTERS):
        details = {"number": number, "title": f"Chapter {number}", "pages": 25}
        admin.call("chapters/add", book_id=id, details=details)
    return id, [row["chapter"]["id"] for row in admin.call("books/one", id=id)["chapters"]]


def reserved_in(teacher, book_id):
    own = [it for it in teacher.call("reservations/mine") if it["name"]["book_id"] == book_id]
    return sorted(own, key=lambda it: it["name"]["number"])


def check(log):
    admin = until("the server", lambda: signed_in("admin@example.com"))
    admin.call("pace/set_usual", change={"was": None, "now": 50})
    books = dict(listed(admin, f"Book {book}") for book in range(BOOKS))

    # The first half wait, each for less than the one before, so any could give a chapter its place.
    teachers = [invited(admin, log, count) for count in range(TEACHERS)]
    for count, teacher in enumerate(teachers):
        need = {"needed_by": None, "note": ""}
        if count < TEACHERS // 2:
            need["can_wait_until"] = monday(TEACHERS - count)
        for id, ids in books.items():
            teacher.call("requests/reserve", book_id=id, chapter_ids=ids, need=need, weeks_between=2)
    print(f"reserving a book: {teacher.seconds * 1000:.0f} ms")

    for label, client in [("the transcriber's line", admin), ("a teacher's line", teacher)]:
        places = client.timed(label, "line/whole")["places"]
        assert [place["teacher_count"] for place in places] == [TEACHERS] * BOOKS * CHAPTERS
        assert client.seconds < 1, f"{label} took over a second"

    mine = teacher.timed("My chapters", "reservations/mine")
    teacher.timed("a book", "books/one", id=id)
    teacher.timed("a forecast", "requests/forecast", book_id=id, chapter_ids=ids)
    teacher.timed("withdrawing", "reservations/withdraw", tries=1, seen=mine.pop(0)["withdrawal"])
    admin.timed("starting", "work/start", tries=1, seen=places[0]["turn"])

    plan = {"needed_by": monday(9), "can_wait_until": monday(2), "weeks_between": 8}
    teacher.timed("a preview", "requests/preview", book_id=id, chapter_ids=ids, plan=plan)
    own = [it for it in mine if it["name"]["book_id"] == id]
    tickets = [it["withdrawal"]["ticket"] for it in own]
    shown = teacher.timed("a plan's preview", "plans/preview", tickets=tickets, plan=plan)
    teacher.timed("saving a plan", "plans/save", tries=1, tickets=tickets, plan=plan)
    saved = reserved_in(teacher, id)
    assert [it["standing"] for it in saved] == [it["standing"] for it in shown]

    other, _ = listed(admin, "Another edition")
    shown = teacher.timed("a switch's preview", "switches/preview", tickets=tickets, book_id=other)
    teacher.timed("switching", "switches/save", tries=1, tickets=tickets, book_id=other)
    switched = reserved_in(teacher, other)
    assert [it["standing"] for it in switched] == [it["standing"] for it in shown]
    assert [it["need"] for it in switched] == [it["need"] for it in saved]
    assert len(switched) == CHAPTERS and reserved_in(teacher, id) == []

    # Every teacher wants every chapter of the first book.
    was = {"title": "Book 0", "edition": ""}
    change = {"was": was, "now": {**was, "edition": "2nd"}}
    admin.timed("correcting a book", "books/update", tries=1, id=next(iter(books)), change=change)
    until("its mail", lambda: open(log).read().count("is now listed as Book 0 (2nd)") == TEACHERS)


with tempfile.TemporaryDirectory() as folder:
    log = f"{folder}/log"
    server = subprocess.Popen([os.environ["PROGRAM"]], stdout=open(log, "w"), stderr=subprocess.STDOUT, env={
        **os.environ,
        "DATA": f"{folder}/data",
        "ADMIN_EMAIL": "admin@example.com",
        "ADMIN_PASSWORD": PASSWORD,
        "SMTP": "log",
        "MAIL_FROM": "app@example.com",
        "SITE_URL": f"http://127.0.0.1:{PORT}",
    })
    try:
        check(log)
    finally:
        server.kill()
        server.wait()
