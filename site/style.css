@import "stet/look";

/* The build works out the page's colors from this one. `stet doc PAGE-PARTS.look` has the other settings, and the classes. */
@palette { color: #2456c9 }

.sign-in { width: 100%; max-width: 24rem; margin-inline: auto }
.sign-in button { width: 100% }
main > .sign-in { margin-block-start: 10vh; background: var(--card) }
body:has(main > .sign-in) {
  --ripple: color-mix(in srgb, var(--primary) 9%, transparent);
  min-height: 100dvh;
  background: repeating-radial-gradient(circle at 50% 40%, transparent 0, var(--ripple) 9rem), var(--background);
}
.signed-out { visibility: hidden }
.sign-in-again { width: 26rem; border: 0; background: none; box-shadow: none }
.sign-in-again[open] { display: grid; gap: 1rem }
.sign-in-again > .row { order: -1 }
.sign-in-again::backdrop { background: var(--background) }
fieldset[name=code] { display: contents }

.whoami > a { display: flex; align-items: center; gap: .5rem; color: inherit; text-decoration: none; font-weight: 500 }

/* A main column with a narrower one beside it, which goes underneath on a small screen. */
.with-aside { display: grid; gap: 2rem; grid-template-columns: minmax(0, 1fr); align-items: start }
@media (min-width: 68rem) { .with-aside { grid-template-columns: minmax(0, 1fr) 21rem } }
aside hgroup p { font-size: .875rem }

article > *, article p { margin-block: 0 }
/* A code block's label is a word of the post, so all of it is shown. */
article .viewer-title { max-height: none }
.taken-down { font-style: italic }
textarea.roomy { min-height: 8rem }
.draft > button + button { margin-inline-start: .5rem }
.person { display: flex; align-items: center; gap: .5rem; min-width: 0 }
.person > :last-child { overflow: hidden; text-overflow: ellipsis; white-space: nowrap }
