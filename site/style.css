@import "stet/look";

/* The red of Bogotá's trunk buses. Buttons are ink, which leaves red free to mark a wrong charge. */
@palette { color: #c8102e; gray: warm; buttons: ink }

:root { --bus-red: #c8102e; --bus-yellow: #ffc72c }

/* The frame */
.shell > header { border-top: 4px solid var(--bus-red) }
.shell > header > :is(.brand, nav) { flex: none; white-space: nowrap }
.brand svg { box-sizing: content-box; padding: 0.3rem; border-radius: 0.45rem; background: var(--bus-red); color: white }
.account-link { display: flex; min-width: 0; align-items: center; gap: 0.5rem; color: inherit; line-height: 1.15; text-decoration: none }
.shell > header > .row { flex: 0 1 auto; flex-wrap: nowrap; min-width: 0; max-width: 22rem }
.account-link > .wide-only { overflow: hidden; text-overflow: ellipsis; white-space: nowrap }
.account-link small { display: block; color: var(--muted-foreground); text-transform: capitalize }
/* In a narrow top bar the staff's links lose their icons, and in a narrower one they get a row of their own. */
@media (60rem <= width < 72rem) { .shell > header > nav:has(> :nth-child(5)) svg { display: none } }
@media (48rem < width < 60rem) {
  .shell > header:has(> nav > :nth-child(5)) { flex-wrap: wrap; height: auto; padding-block: 0.5rem; row-gap: 0.25rem }
  .shell > header > nav:has(> :nth-child(5)) { order: 1; width: 100% }
}
.small-form { max-width: 28rem }
.figure { font-size: 1.4rem; font-weight: 650; font-variant-numeric: tabular-nums }
.with-aside { display: grid; grid-template-columns: minmax(0, 1fr); gap: 1rem; align-items: start }
.with-aside > .stack { gap: 1rem }
@media (width >= 62rem) {
  .with-aside { grid-template-columns: minmax(0, 1fr) 20rem }
  .aside-first > aside { order: 1 }
}

/* A name may be 100 letters with no space. `person-filter` goes around a table that filters by one. */
.person, .person-filter [popover] label { overflow-wrap: anywhere; white-space: normal }
.person-filter [popover] { max-width: 19rem }
@media (width >= 40rem) { td.person { min-width: 9rem } }

/* Signing in */
.sign-in { width: 100%; max-width: 24rem; margin-inline: auto }
.sign-in button { width: 100% }
.signed-out { visibility: hidden }
.sign-in-again { width: 26rem; border: 0; background: none; box-shadow: none }
.sign-in-again[open] { display: grid; gap: 1rem }
.sign-in-again > .row { order: -1 }
.sign-in-again::backdrop { background: var(--background) }
fieldset[name=code] { display: contents }

/* A complaint */
.card-number { color: var(--foreground); font-variant-numeric: tabular-nums; white-space: nowrap }
.tap-name { display: inline-flex; align-items: center; gap: 0.6rem; font-variant-numeric: tabular-nums; vertical-align: middle }
tr:has(.overcharged) { --row-background: color-mix(in oklab, var(--destructive) 8%, var(--card)) }
.written { overflow-wrap: anywhere; white-space: pre-line }
.verdict { border-top: 4px solid var(--bus-yellow) }
.verdict.refund { border-top-color: var(--success) }
.verdict .amount { color: var(--success); font-size: 2.5rem; font-weight: 700; line-height: 1 }
.verdict > button, .verdict > form > button { width: 100% }
.alert { max-width: none }
.charges td:nth-child(2) { white-space: normal }
.totals { grid-template-columns: repeat(3, 1fr) }

/* On a phone, each charge still has to fit beside the right one, so a service is named under its time. */
@media (width < 40rem) {
  .charges :is(th, td):nth-child(2), .charges .service-icon { display: none }
  .charges .tap-name { display: grid; gap: 0 }
  .charges :is(th, td) { padding-inline: 0.3rem; font-size: 0.8rem }
  .totals dd { font-size: 1.2rem }
}
