@import "stet/look";

@palette { color: #2f4b8f; gray: warm }

/* A screen's work, and beside it the card that sums it up. */
.two-columns {
  display: grid;
  gap: 2.5rem;
  grid-template-columns: minmax(0, 1fr);
  align-items: start;
  max-width: none;
  margin-top: 1.75rem;
}
.two-columns > .stack { gap: 2rem }
.two-columns section { gap: 0.75rem }
.two-columns .card.stack { gap: 0.85rem }
.two-columns aside > button { width: 100%; min-height: 2.4rem }
@media (width >= 60rem) {
  .two-columns { grid-template-columns: minmax(0, 1fr) 24rem }
  .due-list { width: calc(100% - 24rem - 2.5rem) }
}
@media (width < 60rem) {
  .first-when-narrow { order: -1 }
}

.due-list { max-width: none }
.due-list:empty { display: none }

.summary { position: sticky; top: 5rem }

/* Three figures that read as "paid = refunded + kept". */
.equation { margin-bottom: 1.75rem }
.equation > div + div dd:first-of-type::before { content: "+ "; font-weight: 400; color: var(--muted-foreground) }
.equation > div:nth-child(2) dd:first-of-type::before { content: "= " }

h1 .badge { letter-spacing: normal }
.appeal p { white-space: pre-wrap; overflow-wrap: anywhere }

.lanes { display: grid; gap: 1.25rem; grid-template-columns: repeat(auto-fit, minmax(17rem, 1fr)); align-items: start }
.lane { --gap: 0.6rem; padding: 0.75rem; border-radius: calc(var(--radius) + 6px); background: var(--muted) }
.lane > :is(h2, p) { padding: 0.25rem 0.35rem }
.lane h2 { font-size: 1rem }
.lane h2 svg { color: var(--primary-text) }
.ticket { display: grid; gap: 0.3rem; padding: 0.85rem 1rem; color: inherit; text-decoration: none }
.ticket > .row { min-height: 1.4rem }
.ticket .number { white-space: nowrap }
.ticket:hover { border-color: var(--primary) }
.ticket-title { display: flex; gap: 1rem; justify-content: space-between; min-width: 0 }
.ticket-title strong { overflow: hidden; text-overflow: ellipsis; white-space: nowrap }

.field-pairs { display: grid; gap: 1rem; grid-template-columns: 1fr 1fr }
.line-fields { display: grid; gap: 0.75rem; grid-template-columns: 1fr 8rem 5.5rem auto; align-items: start }
.line-fields > button { margin-top: 1.6rem }
.deduction-fields { display: grid; gap: 0.75rem; grid-template-columns: 9rem 1fr }
@media (max-width: 36rem) {
  .field-pairs, .deduction-fields { grid-template-columns: 1fr }
  .line-fields { grid-template-columns: 1fr 1fr auto }
  .line-fields > :first-child { grid-column: 1 / -1 }
}

/* Amounts that add up, set out like a till receipt. */
.slip { display: grid; gap: 0.55rem; grid-template-columns: minmax(0, 1fr) }
.slip > div { display: flex; gap: 1rem; justify-content: space-between; align-items: baseline }
.slip dt { color: inherit; font: inherit; overflow-wrap: anywhere }
.slip dt small { display: block; color: var(--muted-foreground) }
.slip dd { font-variant-numeric: tabular-nums; white-space: nowrap }
.slip > .total { padding-top: 0.7rem; border-top: 1px dashed var(--input); font-size: 1.15rem; font-weight: 650 }

.items label { flex: 1 1 7rem; font-weight: normal; overflow-wrap: anywhere }
.items .number { min-width: 4.5rem; text-align: end }

/* The kept, the faulty and the returned goods, measured against the promotion's threshold. */
.kept { --fill: var(--primary) }
.faulty { --fill: #4f9f95 }
.returned { --fill: #e2a546 }
.track { --fill: var(--muted) }
.bar { width: 100%; height: 46px; overflow: visible }
.bar rect { fill: var(--fill) }
.bar line { stroke: var(--foreground); stroke-width: 2 }
.bar text { fill: var(--foreground); font-size: 0.8rem; text-anchor: end; translate: -8px }
.bar text.low { text-anchor: start; translate: 8px }
.legend { display: flex; flex-wrap: wrap; gap: 0.25rem 1.25rem; font-size: 0.875rem; print-color-adjust: exact }
.legend span::before {
  content: "";
  display: inline-block;
  width: 0.7rem;
  height: 0.7rem;
  margin-inline-end: 0.4rem;
  background: var(--fill);
}
.before-after { display: grid; gap: 1rem; grid-template-columns: repeat(auto-fit, minmax(13rem, 1fr)) }
.before-after > div { padding: 1rem; border-radius: var(--radius); background: var(--muted) }
.before-after h3 { margin-bottom: 0.6rem; font-size: 0.875rem; color: var(--muted-foreground) }
.before-after .total { font-size: 1rem }
.before-after .counted { margin-top: 0.6rem; font-size: 0.875rem }

.paid h2 svg { color: var(--success) }

.history { padding: 0.5rem 0 0; list-style: none }
.history li { position: relative; margin: 0 0.3rem; padding: 0 0 1.1rem 1.25rem; border-left: 2px solid var(--border) }
.history li:last-child { border-color: transparent }
.history li::before {
  content: "";
  position: absolute;
  top: 0;
  left: -6px;
  width: 10px;
  height: 10px;
  border-radius: 50%;
  background: var(--primary);
}
.history li > * { position: relative; top: -0.4rem; margin: 0 }
.history li > blockquote {
  width: fit-content;
  margin-top: 0.35rem;
  padding: 0.5rem 0.75rem;
  border-radius: var(--radius);
  background: var(--muted);
  color: inherit;
  white-space: pre-wrap;
  overflow-wrap: anywhere;
}

/* A printed return is the customer's copy. */
@media print {
  .unprinted, .shell > header button, dialog.confirm { display: none }
}
@media screen {
  .printed-only { display: none }
}

.doorway { max-width: 27rem; padding-top: 12vh }
.doorway-brand {
  display: flex;
  gap: 0.6rem;
  align-items: center;
  font-size: 1.5rem;
  font-weight: 650;
  color: var(--primary-text);
}
.doorway-brand svg { width: 2rem; height: 2rem }

.signed-out { visibility: hidden }
.sign-in-again { width: 26rem; border: 0; background: none; box-shadow: none }
.sign-in-again[open] { display: grid; gap: 1rem }
.sign-in-again > .row { order: -1 }
.sign-in-again::backdrop { background: var(--background) }
