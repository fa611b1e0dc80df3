@import "stet/look";

/* Ink blue on paper, with type a little larger than usual, since some readers have low vision. */
@palette { color: #27478f; gray: warm }

:root {
  --font-size: 16px;
  --font-heading: Charter, "Bitstream Charter", "Iowan Old Style", Georgia, serif;
}

/* The frame */
.braille { height: 1.4rem; flex: none; width: auto; fill: currentColor }
.braille .flat { opacity: 0.35 }
.brand { font-family: var(--font-heading); font-size: 1.15rem }
.brand .braille { color: var(--primary-text) }
.account { display: flex; align-items: center; gap: 0.5rem; color: inherit; text-decoration: none }
.problem { padding: 12vh 1rem; text-align: center }
.short-form { width: 100%; max-width: 28rem }
/* On a zoomed screen, the header scrolls away. */
@media (height < 28rem) { .shell > header { position: relative } }

/* Signing in */
.entrance { max-width: 30rem; padding-top: 10vh }
.wordmark { display: grid; justify-items: center; gap: 1rem; font: 600 1.4rem var(--font-heading) }
.wordmark .braille { height: 2rem; color: var(--primary-text) }
.sign-in { width: 100%; max-width: 26rem; margin-inline: auto }
.signed-out { visibility: hidden }
.sign-in-again { width: 26rem; border: 0; background: none; box-shadow: none }
.sign-in-again[open] { display: grid; gap: 1rem }
.sign-in-again > .row { order: -1 }
.sign-in-again::backdrop { background: var(--background) }

/* Books */
.shelf {
  display: grid;
  grid-template-columns: repeat(auto-fill, minmax(min(20rem, 100%), 1fr));
  gap: 1rem;
  padding: 0;
  list-style: none;
}
.book { position: relative; display: flex; gap: 1rem; padding: 1rem }
.book > div:last-child { display: grid; align-content: start; justify-items: start; gap: 0.3rem }
.book h2 { font-size: 1.15rem; overflow-wrap: anywhere }
.cover {
  display: grid;
  flex: none;
  place-items: center;
  width: 5rem;
  height: 6.5rem;
  padding-inline-start: 0.4rem;
  border-radius: 2px 8px 8px 2px;
  box-shadow: inset 0.4rem 0 rgb(0 0 0 / 0.22);
  color: #fff8ea;
}
.cover-0 { background: #27478f }
.cover-1 { background: #1f6b5c }
.cover-2 { background: #9a4220 }
.cover-3 { background: #6a3a82 }
.cover-4 { background: #8f2d4a }
.cover-5 { background: #7a5c12 }
.book h2 a { color: inherit; text-decoration: none }
.book h2 a::after { content: ""; position: absolute; inset: 0 }
.book h2, .book p { margin: 0 }
.book:hover { border-color: var(--primary) }
.book-header { flex-wrap: wrap; align-items: center; gap: 1.25rem }
.book-header hgroup { flex: 1 1 12rem }
.new-chapter { grid-template-columns: 8rem 1fr 8rem auto; align-items: start; max-width: none }
.new-chapter > button { margin-top: 1.8rem }

/* Tables of chapters */
td.chapter { font-weight: 500; white-space: normal; overflow-wrap: anywhere }
td.chapter label { color: inherit }
td.chapter strong { display: block; font-weight: 600 }
td.chapter small, td.needed small, td.teacher small, td.standing small { display: block; font-weight: 400 }
td.teacher { white-space: normal; overflow-wrap: anywhere }
td.needed { max-width: 15rem; white-space: normal; overflow-wrap: anywhere }
td.needed time { white-space: nowrap }
td dialog { text-align: start; white-space: normal }
/* On a phone, the table pulls each icon button's edges in, as if it were alone in its cell. */
.chapter-buttons { display: inline-flex; gap: 0.5rem; vertical-align: middle }
.chapter-buttons > button { margin-inline: 0 }
.ticked-chapter { display: grid; grid-template-columns: 1.25rem minmax(0, 1fr); align-items: center; gap: 0.6rem }
.ticked-chapter > div { grid-column: 2 }
.book-link { color: inherit; text-decoration: none }
.book-link:hover { text-decoration: underline }

/* Reserving, planning and switching */
dialog.planning { width: 46rem; max-width: min(46rem, 100vw - 2rem); padding: 1.5rem }
dialog.planning :is(h2, p) { margin-block: 0 }
/* Only the body scrolls, so the buttons and a refusal stay in view. It reaches the dialog's edges. */
dialog.planning[open], dialog.planning > form { display: flex; flex-direction: column; min-height: 0 }
dialog.planning > form { gap: 1.25rem }
dialog.planning > form > footer { margin-top: 0 }
.form-body {
  position: relative;
  display: grid;
  grid: auto-flow max-content / minmax(0, 1fr);
  gap: inherit;
  min-height: 5rem;
  margin: -1.5rem -1.5rem -1.25rem;
  padding: 1.5rem 1.5rem 1.25rem;
  overflow-y: auto;
}
.book-field input { width: 100% }
.plan-summary { font-weight: 600 }
td.planned-ready > .badge { margin-inline: 0 }
td.planned { white-space: normal; overflow-wrap: anywhere }
td.planned small { display: block; font-weight: 400 }
.dates { display: grid; grid-template-columns: repeat(auto-fit, minmax(9rem, 1fr)); gap: 1rem }
.tick-bar {
  bottom: 1rem;
  z-index: 3;
  display: flex;
  flex-flow: row wrap;
  align-items: center;
  justify-content: space-between;
  gap: 0.75rem 1rem;
  max-width: none;
  padding: 0.9rem 1.25rem;
  box-shadow: 0 4px 24px rgb(0 0 0 / 0.12);
}
.tick-bar > [role=status] h2 { margin: 0; font-size: 1.1rem }
.tick-bar > [role=status] p { margin: 0 }

/* The links at the bottom, and the bar, mustn't cover a checkbox that the keyboard has reached. */
:root:has(.tick-bar) { scroll-padding-bottom: 4.25rem }

/* What stays put may cover at most half of the window. So the bar only does where there's room for
   it with three lines of heading, and otherwise follows the list. */
@media (height >= 40rem), (width >= 52rem) and (height >= 28rem) {
  .tick-bar { position: sticky }
  .tick-bar > [role=status] h2 { display: -webkit-box; -webkit-box-orient: vertical; -webkit-line-clamp: 3; overflow: hidden }
  :root:has(.tick-bar) { scroll-padding-bottom: 15rem }
}

/* The line */
.stats { padding-bottom: 1rem }
.stats dd:first-of-type { font-size: 1.6rem }
.line { padding: 0; outline: none; list-style: none }
.line > li { display: grid; grid-template-columns: 13rem minmax(0, 1fr); gap: 0.5rem 1rem; margin: 0 }
.line > li + li:has(> .week) { margin-top: 1.25rem }
.line h2, .line h3, .line p { margin: 0 }
.week { padding-top: 0.8rem }
.week h2 { font-size: 1.1rem }
.place {
  display: grid;
  grid-column: -2;
  grid-template-columns: auto minmax(0, 1fr) auto;
  align-items: start;
  gap: 0.6rem 1rem;
  padding: 0.85rem 1rem;
  border: 1px solid var(--border);
  border-top-width: 0;
  background: var(--card);
}

/* A week's places look like one card. */
.week + .place {
  border-top-width: 1px;
  border-top-left-radius: var(--radius);
  border-top-right-radius: var(--radius);
}
.line > li:is(:last-child, :has(+ li > .week)) > .place {
  border-bottom-left-radius: var(--radius);
  border-bottom-right-radius: var(--radius);
}
.place.mine { background: color-mix(in srgb, var(--primary) 6%, var(--card)) }
.place h3 { font-size: 1.05rem }
.what { display: grid; gap: 0.25rem; font-size: 0.9rem; overflow-wrap: anywhere }
.position {
  display: grid;
  place-items: center;
  min-width: 2.25rem;
  height: 2.25rem;
  border-radius: 2rem;
  background: var(--muted);
  font-weight: 600;
  font-variant-numeric: tabular-nums;
}
.mine .position { background: var(--primary); color: var(--primary-foreground) }
.requesters { display: grid; gap: 0.2rem; margin: 0.15rem 0 0; padding: 0; list-style: none }
.requesters li { display: flex; flex-wrap: wrap; align-items: center; gap: 0 0.5rem }
.requesters svg { width: 1rem; height: 1rem; color: var(--muted-foreground) }
.requester { font-weight: 500 }
.need, .email { color: var(--muted-foreground) }
.progress { display: flex; flex-wrap: wrap; align-items: center; gap: 0.25rem 0.75rem }
.progress progress { width: 9rem }
.work-controls { grid-column: 2 / -1; padding-top: 0.75rem; border-top: 1px dashed var(--border) }
.work-controls form { align-items: center }
.work-controls label { display: flex; align-items: center; gap: 0.5rem; white-space: nowrap }
.work-controls input { width: 4.5rem }

/* The pace */
.planned-weeks {
  display: grid;
  grid-template-columns: repeat(auto-fill, minmax(8.75rem, 1fr));
  gap: 0.5rem;
  padding: 0;
  list-style: none;
}
.planned-weeks li { margin: 0 }
.planned-week {
  display: grid;
  justify-content: start;
  gap: 0;
  width: 100%;
  padding: 0.6rem 0.8rem;
  border: 1px solid var(--border);
  border-radius: var(--radius);
  background: var(--card);
  text-align: start;
}
.planned-week span { font-size: 0.9rem }
.planned-week:hover { border-color: var(--primary) }
.planned-week.unusual { background: var(--primary); color: var(--primary-foreground) }

@media (width < 52rem) {
  .line > li { grid-template-columns: minmax(0, 1fr) }
  .week { display: flex; align-items: baseline; justify-content: space-between; padding-top: 0 }
  .new-chapter { grid-template-columns: 1fr }
  .new-chapter > button { margin-top: 0 }
  .tick-bar { bottom: 4.25rem }
}

@media (width < 36rem) {
  .stats dd:first-of-type { font-size: 1.15rem }
  .place { grid-template-columns: auto minmax(0, 1fr); column-gap: 0.75rem }
  .place > .wanted, .place > button { grid-column: 2; justify-self: start }
  .work-controls { grid-column: 1 / -1 }
}
