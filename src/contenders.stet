// Which request takes the next place in the line, as the weeks go by. This week is week 0.
import time { Date }
import ./state { Ticket }
import ./workload

// A request that stands, with all that the line depends on. That leaves out whose it is. `wait` is
// the days from this week's Monday to its own, and is 0 if it has none or that has come.
pub data Ask { ticket: Ticket, chapter_id: Text, wait: Int }

pub fn Ask.new(ticket: Ticket, chapter_id: Text, can_wait_until: Date?, today: Date) -> Ask {
  claim result.ticket == ticket and result.chapter_id == chapter_id
  claim result.wait == workload.days_to_wait(can_wait_until, today)

  monday = can_wait_until else return Ask { ticket, chapter_id, wait: 0 }
  Ask { ticket, chapter_id, wait: max(0, time.days_between(today.monday(), monday)) }
}

// Whether it has the better right to a place that begins in this week.
pub spec fn Ask.goes_before(self, other: Ask, week: Int) -> Bool {
  match (@wait <= 7 * week, other.wait <= 7 * week) {
    (true, true) => @ticket < other.ticket
    (true, false) => true
    (false, true) => false
    (false, false) => @wait < other.wait or (@wait == other.wait and @ticket < other.ticket)
  }
}

fn is_earlier(a: Ask, b: Ask) -> Bool { a.ticket < b.ticket }

fn is_sooner(a: Ask, b: Ask) -> Bool {
  a.wait < b.wait or (a.wait == b.wait and a.ticket < b.ticket)
}

// A request moves from `later` to `due` once its week is reached, so none is looked at twice.
pub type Contenders { later: Heap<Ask>, due: Heap<Ask> = Heap(), pub readonly week: Int = 0 }
  claim is_heap(@later.items(), is_sooner) and is_heap(@due.items(), is_earlier)
  claim every ask in @due.items() { ask.wait <= 7 * @week }

pub spec fn Contenders.has(self, ask: Ask) -> Bool {
  @later.items().has(ask) or @due.items().has(ask)
}

// A request can't give its chapter a place if an earlier one for it waits no longer. Most are like
// that, so they're left out.
pub fn Contenders.new(asks: [Ask]) -> Contenders {
  claim result.week == 0
  claim every ask: Ask {
    if result.has(ask) { asks.has(ask) }
  }

  claim every ask in asks {
    any kept: Ask { result.has(kept) and kept.speaks_for(ask) }
  }

  var kept = List<Ask>(), last_kept = Map<Text, Ask>()
  for ask in asks {
    if last_kept.get(ask.chapter_id) is some(last) and last.speaks_for(ask) { continue }
    last_kept[ask.chapter_id] = ask
    kept.push(ask)
  }

  Contenders { later: Heap.of(kept, is_sooner) }
}

pub fn Ask.speaks_for(self, other: Ask) -> Bool {
  @chapter_id == other.chapter_id and @ticket <= other.ticket and @wait <= other.wait
}

// Removes the request that has the best right to a place that begins in this week.
pub fn Contenders.take_next(edit self, week: Int) -> Ask? {
  proved require week >= @week
  claim @week == week
  claim every ask: Ask { (old self).has(ask) == (@has(ask) or result == ask) }
  claim every ask: Ask {
    if (old self).has(ask) { result is some(next) and not ask.goes_before(next, week) }
  }

  @week = week
  while @later.peek() is some(soonest) and soonest.wait <= 7 * week {
    @due.push(@later.pop(is_sooner) else panic("it was just seen"), is_earlier)
  }

  if @due.is_empty() { @later.pop(is_sooner) } else { @due.pop(is_earlier) }
}
