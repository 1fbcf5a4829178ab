@import "stet/look";

/* A calm garden green on warm paper. The build works out the page's other colors from it. */
@palette { color: #2f6b55; gray: warm }

:root {
  --font-heading: "Iowan Old Style", "Palatino Linotype", Palatino, Charter, Georgia, serif;
  --font-size: 15px;
  --radius: 0.7rem;
  --passed: light-dark(#8a5200, #e8b566); /* for someone who is passed over */
}

:root:has(.large-text) { --font-size: 18px; --spacing: 4.5px }

.own-account { display: flex; align-items: center; gap: 0.5rem; color: inherit; text-decoration: none }
.short-form { max-width: 30rem }

/* Signing in */
.welcome {
  display: grid;
  grid-template-columns: repeat(auto-fit, minmax(min(100%, 20rem), 26rem));
  place-content: center;
  align-items: center;
  gap: 2rem 5rem;
  min-height: 100dvh;
  padding: 1.5rem;
  background: color-mix(in oklab, var(--primary) 9%, var(--background));
}
.welcome-words { display: grid; gap: 1rem; font-size: 1.15rem }
.welcome-words svg { width: 3.5rem; height: 3.5rem; color: var(--primary-text) }
.welcome-name { font: 600 2.5rem/1.1 var(--font-heading) }
.signed-out { visibility: hidden }
.sign-in-again { width: 26rem; border: 0; background: none; box-shadow: none }
.sign-in-again[open] { display: grid; gap: 1rem }
.sign-in-again > .row { order: -1 }
.sign-in-again::backdrop { background: var(--background) }
fieldset[name=code] { display: contents }

/* A line of events down the page, as in a history. */
.timeline { display: grid; margin: 0; padding: 0; list-style: none }
.timeline > li { position: relative; display: grid; gap: 0.1rem; margin: 0; padding: 0 0 1rem 1.4rem; overflow-wrap: anywhere }
.timeline > li::before { content: ""; position: absolute; inset: 0.45em auto auto 0; width: 0.6rem; height: 0.6rem; border-radius: 50%; background: var(--primary) }
.timeline > li:not(:last-child)::after { content: ""; position: absolute; inset: 1.3em auto 0 calc(0.3rem - 1px); width: 2px; background: var(--border) }
q { font-style: italic }

/* Subjects */
.subject-spending { --hue: 290 }
.subject-outings { --hue: 150 }
.subject-visitors { --hue: 235 }
.subject-icon {
  display: grid;
  flex: none;
  place-items: center;
  width: 2.6rem;
  height: 2.6rem;
  border-radius: var(--radius);
  background: light-dark(oklch(0.94 0.035 var(--hue)), oklch(0.32 0.05 var(--hue)));
  color: light-dark(oklch(0.42 0.1 var(--hue)), oklch(0.85 0.08 var(--hue)));
  font-size: 1.2rem;
}
.titled { display: flex; flex-wrap: nowrap; justify-content: start; align-items: center; gap: 0.8rem }
.titled h2 { margin: 0 }
.subject-cards { display: grid; grid-template-columns: repeat(auto-fit, minmax(min(100%, 18rem), 1fr)); gap: 1rem }
.subject-card { display: flex; flex-direction: column; gap: 0.9rem }
.ability { display: grid; grid-template-columns: 1fr auto auto; align-items: center; gap: 0.8rem; width: 100% }
.subject-card > button { margin-top: auto }

/* The list in which deputies are put in order */
.order .place { flex: none; width: 1.2rem; color: var(--primary-text); font-weight: 700; text-align: center }
.order .who { display: grid; flex: 1 }
