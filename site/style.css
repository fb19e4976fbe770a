@import "stet/look";

/* The build works out the page's colors from this one. `stet doc PAGE-PARTS.look` has the other settings, and the classes. */
@palette { color: #23497a; gray: warm }

:root { --font-heading: "Iowan Old Style", Charter, Georgia, "Noto Serif", serif }

.account { display: flex; align-items: center; gap: .5rem; color: inherit; text-decoration: none }

.sign-in { width: 100%; max-width: 24rem; margin-inline: auto }
.signed-out { visibility: hidden }
.sign-in-again { width: 26rem; border: 0; background: none; box-shadow: none }
.sign-in-again[open] { display: grid; gap: 1rem }
.sign-in-again > .row { order: -1 }
.sign-in-again::backdrop { background: var(--background) }
fieldset[name=code] { display: contents }

.picker { display: grid; gap: .375rem }

.eyebrow { font-size: .75rem; font-weight: 600; letter-spacing: .06em; text-transform: uppercase; color: var(--muted-foreground) }
.headline { font-family: var(--font-heading); font-size: 1.75rem; line-height: 1.25 }
.advice { color: var(--muted-foreground) }
.eyebrow, .headline, .advice { margin: 0 }

.danger-edge .summary .advice { font-weight: 600; color: var(--destructive) }
.summary { display: flex; flex-wrap: wrap; align-items: center; justify-content: space-between; gap: 1rem 2rem }
.danger-edge { border-inline-start: 4px solid var(--destructive) }
.warning-edge { border-inline-start: 4px solid var(--warning) }
.primary-edge { border-inline-start: 4px solid var(--primary-text) }
.success-edge { border-inline-start: 4px solid var(--success) }

main.reading { max-width: 50rem }
main.narrow > form { max-width: none }

/* Cards for one paper each. */
article.card hgroup { gap: 0 }
article.card hgroup, dialog hgroup, dialog p { overflow-wrap: anywhere }
article.card details { border: 0; margin-block: -.5rem }
article.card summary { width: fit-content; gap: .5rem; font-size: .8125rem; color: var(--muted-foreground) }
article.card p.row { margin: 0 }
td .meter { padding-block: .45rem .25rem }
