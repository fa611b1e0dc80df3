// A teacher's own chapters.
import calls
import locale
import extra/data_table
import widgets/dialog
import widgets/toasts
import ../../src/account
import ../../src/reservations { Effect, Reservation }
import ./layout { Shell }
import ./cells { NeedCell, drawn_column, ChapterCell, ReadyWeek, StandingBadge }
import ./mine_bar { MineBar }
import ./need_forms { EditNeedButton }
import ./words

view MineScreen() at "/mine" in Shell {
  live me = await Server.account.me()
  live mine = await Server.reservations.mine()
  var ticked: List<Int> = []
  live chosen = mine_bar.chosen_among(@mine, @ticked)

  <title>"My chapters"</title>
  <header>
    <hgroup>
      <h1>"My chapters"</h1>
      <p>"Other teachers can't see which requests are yours."</p>
    </hgroup>
    <a class="button primary" href="/books">"Reserve chapters"</a>
  </header>
  if @mine.is_empty() {
    <p class="empty">"You haven't reserved any chapters yet."</p>
  } else {
    <MyFigures mine={@mine}/>
    <ReservationTable
      mine={@mine}
      ticked_book={@chosen.first()?.name.book_id}
      ticked={edit @ticked}
    />
  }
  <MineBar mine={@mine} chosen={@chosen} may_switch={not @me.is_transcriber} ticked={edit @ticked}/>
}

view MyFigures(mine: List<Reservation>) {
  live in_line = mine.filter(it => it.standing.position is not none)
  live late_count = mine.count(it => it.may_be_late)

  <dl class="stats">
    <div><dt>"Yours in line"</dt><dd>{words.chapters(@in_line.size)}</dd></div>
    if @in_line.first() is some(first) {
      <div><dt>"Your next one"</dt><dd>{words.week(first.standing.ready_week)}</dd></div>
    }
    if @late_count > 0 {
      <div><dt>"At risk"</dt><dd class="danger">{words.chapters(@late_count)}</dd></div>
    }
  </dl>
}

view ReservationTable(mine: List<Reservation>, ticked_book: Text?, edit ticked: List<Int>) {
  live columns = [
    drawn_column("chapter", "Chapter"),
    drawn_column("ready", "Ready"),
    drawn_column("needed", "Needed by"),
    drawn_column("standing", "In line"),
    drawn_column("wanted", "Wanted by"),
    data_table.actions_column("Change", width: 150),
  ]

  var query = cells.all_on_one_page
  live table = data_table.table(
    mine,
    it => "{it.withdrawal.ticket}",
    @columns,
    @query,
    on.query: @query = value,
  )

  <data_table.Table table={@table} label="My chapters">
    view cell(it, field) {
      match field {
        "chapter" => <TickedChapter
          reservation={it}
          ticked_book={ticked_book}
          ticked={edit @ticked}
        />
        "ready" if it.sent_at is some(moment) => "Sent {locale.moment_date(moment)}"
        "ready" => <ReadyWeek standing={it.standing}/>
        "needed" => <NeedCell need={it.need} may_be_late={it.may_be_late}/>
        "standing" => {
          <StandingBadge standing={it.standing}/>
          if it.waits_until is some(monday) {
            <small class="muted wait">{words.can_wait(monday)}</small>
          }
        }
        "wanted" => "{words.wanted_by(it.teacher_count, is_mine: true)}"
        else => {
          <EditNeedButton reservation={it}/>
          if it.sent_at is none { <WithdrawButton reservation={it}/> }
        }
      }
    }
  </data_table.Table>
}

// Once a chapter is ticked, only the rest of its book can be.
view TickedChapter(reservation: Reservation, ticked_book: Text?, edit ticked: List<Int>) {
  live ticket = reservation.withdrawal.ticket

  fn tick(is_ticked: Bool) {
    // Any that are left are finished, and could be reopened.
    if ticked_book is none { @ticked.clear() }
    if is_ticked { @ticked.push(@ticket) } else { @ticked.retain(other => other != @ticket) }
  }

  <div class="ticked-chapter">
    if reservation.standing.status is not :finished {
      <input
        type="checkbox"
        aria-label="Plan {words.short_name(reservation.name)}"
        checked={@ticked.has(@ticket)}
        disabled={ticked_book is some(id) and id != reservation.name.book_id}
        on.change={tick(checked)}
      />
    }
    <div><ChapterCell name={reservation.name}/></div>
  </div>
}

table consequence(effect: Effect) -> Str {
  :leaves_line      => "Nobody else wants it, so it leaves the line."
  :falls_back       => "Your request gave it its place, so it may fall back."
  :held_by_another  => "Another teacher wants it too, and it keeps its place."
  :work_goes_on     => "Work has started, so it keeps its place, but you won't get a copy."
  :already_finished => "It's finished, but you won't get a copy."
}

view WithdrawButton(reservation: Reservation) {
  live decision = calls.deciding_on(reservation.withdrawal)
  live name = words.short_name(reservation.name)

  fn withdraw() {
    is_sure = await dialog.confirm(
      "Withdraw your request for {@name}?",
      detail: "{consequence(reservation.withdrawal.effect)} You give up the seniority that you've had since {locale.moment_date(reservation.made_at)}.",
      accept: "Withdraw",
      decline: "Keep it",
      is_destructive: true,
    )

    if not is_sure { return }
    await Server.reservations.withdraw(@decision.seen)
    toasts.show("Your request has been withdrawn.")
  }

  <button class="ghost small" aria-label="Withdraw {@name}" on.click={await withdraw()}>
    "Withdraw"
  </button>
}
