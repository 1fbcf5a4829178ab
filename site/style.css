@import "stet/look";

/* A calm garden green on warm paper. The build works out the page's other colors from it. */
@palette { color: #2f6b55; gray: warm }

:root {
  --font-heading: "Iowan Old Style", "Palatino Linotype", Palatino, Charter, Georgia, serif;
  --font-size: 15px;
  --radius: 0.7rem;
}

:root:has(.large-text) { --font-size: 18px; --spacing: 4.5px }

/* These boxes space their own paragraphs. */
:is(.stack, .timeline > li, .notice, .welcome-words, dialog form) > p { margin: 0 }
main section { border-top-color: var(--border) }

/* Words wrap everywhere, even inside a long link, so that none is cut off or runs off the screen.
   In a table only a row's title may break, or it would squeeze the other columns to a letter. */
body { overflow-wrap: anywhere }
table { overflow-wrap: normal }
.row-link { display: block; min-width: 6rem; overflow-wrap: anywhere }
.list > li :is(a, small, strong), .status, .badge, tbody td, tbody td a { white-space: normal }
button.has-name { max-width: 100%; height: auto; white-space: normal }

/* On a tablet the bar has room only for the links. A phone has those at the bottom. */
.brand { line-height: 1.1 }
.own-name { max-width: 14rem; overflow: hidden; text-overflow: ellipsis; white-space: nowrap }
@media (max-width: 72rem) { .own-name { display: none } }
@media (48rem < width <= 62rem) { .brand-name { display: none } }

.own-account {
  display: flex;
  align-items: center;
  gap: 0.5rem;
  color: inherit;
  text-decoration: none;
}
.two-lines { display: grid; justify-items: start }
.short-form { max-width: 30rem }

/* On the smallest phones the bar has two lines, and a contact's buttons go under their name. */
@media (max-width: 22rem) {
  .brand-name { font-size: 14px }
  .contacts .list > li > div { flex-basis: 9rem }
}

/* Signing in */
.welcome {
  display: grid;
  grid-template-columns: repeat(auto-fit, minmax(min(100%, 20rem), 26rem));
  place-content: center;
  align-items: center;
  gap: 2rem 5rem;
  min-height: 100dvh;
  padding: 1.5rem;
  background: var(--selected);
}
.welcome-words { display: grid; gap: 1rem; font-size: 1.15rem }
.welcome-words svg { width: 3.5rem; height: 3.5rem; color: var(--primary-text) }
.welcome-name { font: 600 2.5rem/1.1 var(--font-heading) }
.signed-out { visibility: hidden }
.sign-in-again { width: 26rem; border: 0; background: none; box-shadow: none }
.sign-in-again[open] { display: grid; gap: 1rem }
.sign-in-again > .row { order: -1 }
.sign-in-again::backdrop { background: var(--background) }

/* A line of events down the page, as in a history. */
.timeline { display: grid; margin: 0; padding: 0; list-style: none }
.timeline > li {
  position: relative;
  display: grid;
  gap: 0.1rem;
  margin: 0;
  padding: 0 0 1rem 1.4rem;
}
.timeline > li::before {
  content: "";
  position: absolute;
  inset: 0.45em auto auto 0;
  width: 0.6rem;
  height: 0.6rem;
  border-radius: 50%;
  background: var(--primary);
}
.timeline > li:not(:last-child)::after {
  content: "";
  position: absolute;
  inset: 1.3em auto 0 calc(0.3rem - 1px);
  width: 2px;
  background: var(--border);
}
q { font-style: italic }

/* Subjects */
.subject-spending { background: var(--tint-1); color: var(--ink-1) }
.subject-outings { background: var(--tint-2); color: var(--ink-2) }
.subject-visitors { background: var(--tint-3); color: var(--ink-3) }
.subject-icon {
  display: grid;
  flex: none;
  place-items: center;
  width: 2.6rem;
  height: 2.6rem;
  border-radius: var(--radius);
  font-size: 1.2rem;
}
.titled {
  display: flex;
  flex-wrap: nowrap;
  justify-content: start;
  align-items: center;
  gap: 0.8rem;
}
.card > .titled { margin: 0 }
.titled h2 { margin: 0 }
.subject-cards {
  display: grid;
  grid-template-columns: repeat(auto-fit, minmax(min(100%, 18rem), 1fr));
  gap: 1rem;
  padding: 0;
}
.subject-cards > li { align-items: start; margin: 0 }
.subject-card { display: flex; flex-direction: column; gap: 0.9rem }
.ability { display: flex; align-items: center; gap: 0.8rem; width: 100% }
.ability > strong { flex: 1 }
.subject-card > :is(button, .who-chooses) { margin: auto 0 0 }
.subject-card > .who-chooses + button { margin: 0 }

/* The list in which deputies are put in order */
.order .place {
  flex: none;
  min-width: 1.2rem;
  color: var(--primary-text);
  font-weight: 700;
  text-align: center;
}
.order .who { display: grid; flex: 1 }

/* A main column, with a narrower one beside it */
.with-aside {
  display: grid;
  grid-template-columns: minmax(0, 1fr) minmax(0, 23rem);
  align-items: start;
  gap: 1.5rem;
}
.board { margin-top: 2.2rem }
.board section.stack { --gap: 0.7rem }
.board > div { --gap: 2rem }
.pair {
  display: grid;
  grid-template-columns: repeat(auto-fit, minmax(min(100%, 13rem), 1fr));
  gap: 1rem;
}
@media (max-width: 60rem) { .with-aside { grid-template-columns: minmax(0, 1fr) } }

/* Radio buttons that are large enough for an unsteady hand */
.tiles {
  display: grid;
  grid-template-columns: repeat(auto-fit, minmax(min(100%, 9.5rem), 1fr));
  gap: 0.6rem;
}
.tiles > label {
  display: flex;
  align-items: center;
  gap: 0.6rem;
  width: auto;
  margin: 0;
  padding: 0.7rem 0.9rem;
  border: 2px solid var(--border);
  border-radius: var(--radius);
  font-weight: 600;
  cursor: pointer;
}
.tiles > label:has(:checked) { border-color: var(--primary); background: var(--selected) }

/* Lists of questions. A row's link covers all of it. */
.questions { display: grid; gap: 0.6rem; margin: 0; padding: 0; list-style: none }
.questions > li {
  position: relative;
  display: flex;
  flex-wrap: wrap;
  align-items: center;
  gap: 0.6rem 1rem;
  margin: 0;
  padding: 0.9rem 1.1rem;
}
.questions > li:hover { border-color: var(--primary) }
.questions > .mine { border: 2px solid var(--primary) }
.question-words { display: grid; flex: 1 1 13rem; gap: 0.15rem }
.question-words > a { color: inherit; font-size: 1.1em; font-weight: 600; text-decoration: none }
.question-words > a::after { content: ""; position: absolute; z-index: 1; inset: 0 }
.holder { display: grid; justify-items: end; margin-inline-start: auto; text-align: end }

/* One question */
.as-typed { white-space: pre-line }
.facts { display: flex; flex-wrap: wrap; gap: 0.6rem 2rem; margin: 0 }
.facts dt { color: var(--muted-foreground); font-size: 0.85em }
.facts dd { margin: 0; font-weight: 500 }
.answer-form { max-width: none; border: 2px solid var(--primary) }
.answer-form > footer { align-items: center; justify-content: space-between }
.answer-form .tiles > label { padding-block: 1rem; font-size: 1.25em }
.notice {
  display: grid;
  justify-items: start;
  gap: 0.6rem;
  padding: 1.1rem 1.3rem;
  border-radius: var(--radius);
  background: var(--secondary);
}
.notice button:not(.primary, dialog *) { border: 1px solid var(--input); background: var(--card) }
.availability {
  display: flex;
  flex-wrap: wrap;
  align-items: center;
  justify-content: space-between;
}
.notice.attention { background: var(--warning-soft) }
.order-notice :is(h2, h3) { margin: 0 }
.outcome h2, .receipt h2 { display: flex; align-items: center; gap: 0.6rem }
.said-yes { background: var(--success-soft) }
.said-no { background: var(--destructive-soft) }
.receipt > footer {
  display: grid;
  justify-items: start;
  gap: 0.7rem;
  margin: 0;
  padding-top: 0.9rem;
  border-top: 1px dashed var(--input);
}
.totals { padding-top: 0.9rem; border-top: 1px solid var(--border) }
.totals > p { margin: 0 }
.note { max-width: 44rem }
.waiting-link { margin: 0 }
.trail { margin-top: 1rem }
@media print { button { display: none } }
