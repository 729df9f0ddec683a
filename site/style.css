@import "stet/look";

/* The green of a register's binding, on paper. Many members are older, so the text is large. */
@palette { color: #2f6146; gray: warm }

:root {
  --font-size: 16px;
  --font-heading: "Iowan Old Style", "Palatino Linotype", Palatino, Charter, Georgia, serif;
  --radius: 6px;
  --background: light-dark(#faf7f0, #191815);
  --match-background: light-dark(#eff3e8, #232a22);
}

.brand { font-family: var(--font-heading); font-size: 1.25rem }
.me { display: flex; align-items: center; gap: 0.5rem; color: inherit; text-decoration: none }
.me > .wide-only { max-width: 12rem; overflow: hidden; text-overflow: ellipsis; white-space: nowrap }

/* On a tablet, the bar only has room for the links' words. */
@media (48rem <= width < 72rem) {
  .me > .wide-only, .shell > header nav svg { display: none }
  .shell > header nav a { padding-inline: 0.45rem; font-size: 0.9rem }
}

h2, h3 { font-family: var(--font-heading) }

/* Whatever a member writes may be one long word. */
h1, h2, h3, article, aside, dialog p { overflow-wrap: anywhere }
.prose { font-family: var(--font-heading); font-size: 1.125rem; line-height: 1.55; white-space: pre-wrap }
article.stack :is(p, h1, h2, header, footer) { margin-block: 0 }
article.stack h1 { text-wrap: pretty }
.query > footer { justify-content: start }
p.alert { max-width: none }
form.card > footer { margin-block-start: 0; padding-block-start: 0; border: 0 }
textarea.long { min-height: 12rem }

.with-aside { display: grid; grid-template-columns: minmax(0, 1fr) 19rem; gap: 2rem; align-items: start }

.with-aside > aside:not(.aside) { --gap: 1.75rem }
.with-aside .aside { --gap: 0.6rem; font-size: 0.94rem }
.aside h2 { font-size: 1.1rem }

@media (width < 60rem) {
  .with-aside { grid-template-columns: minmax(0, 1fr) }
}

.line-fields { display: grid; grid-template-columns: 3fr 4fr 6.5rem 6.5rem; gap: 1rem; align-items: start }
form.new-line { max-width: none; grid-template-columns: 1fr auto; align-items: start; gap: 1rem }
form.new-line > button { margin-block-start: 1.85rem }
form.new-line > .form-error { grid-column: 1 / -1 }
.line-editor { width: 50rem; max-width: calc(100vw - 2rem); white-space: normal; text-align: start }

@media (width < 48rem) {
  form.new-line { grid-template-columns: 1fr }
  form.new-line > button { margin-block-start: 0 }
  .line-fields { grid-template-columns: 1fr 1fr }
  .line-fields > :nth-child(-n + 2) { grid-column: span 2 }
}

.dead-end { display: grid; place-content: center; justify-items: center; gap: 1.5rem; min-height: 80dvh; padding: 1.5rem; text-align: center }
.dead-end > h1 { margin: 0 }
.dead-end > svg { width: 3.5rem; height: 3.5rem; color: var(--primary-text) }

/* A reply that was being typed follows the message. The two fit in the window, however long it is,
   since the page may have been scrolled to the end of a thread. */
.dead-end:has(~ .draft) { min-height: 0; gap: 1rem; padding: 0 }
.dead-end:has(~ .draft) > svg { display: none }
.dead-end ~ .draft { width: 100%; max-width: 44rem; margin-inline: auto; padding: 1rem; border: 1px solid var(--border); border-radius: var(--radius) }
.dead-end ~ .draft > dl { max-height: max(6rem, 100dvh - 28rem); overflow-y: auto }

.sign-in { width: 100%; max-width: 24rem; margin-inline: auto }
.signed-out { visibility: hidden }
.sign-in-again { width: 26rem; border: 0; background: none; box-shadow: none }
.sign-in-again[open] { display: grid; gap: 1rem }
.sign-in-again > .row { order: -1 }
.sign-in-again::backdrop { background: var(--background) }
fieldset[name=code] { display: contents }
