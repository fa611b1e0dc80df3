// The bar that follows a list of chapters with checkboxes, on a book's screen and under My
// chapters.

// `summary` says what's ticked, and `children` are the buttons that act on it.
pub view TickBar(
  offers_tick_all: Bool,
  offers_untick_all: Bool,
  on.tick_all,
  on.untick_all,
  summary: view(),
  children: view(),
) {
  <div class="card tick-bar">
    <div role="status">summary()</div>
    <div class="row">
      if offers_tick_all { <button on.click={on.tick_all()}>"Tick all"</button> }
      if offers_untick_all { <button on.click={on.untick_all()}>"Untick all"</button> }
      children()
    </div>
  </div>
}
