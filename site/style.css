@import "stet/look";

@palette { color: #2f4b8f; gray: warm }

/* A screen's work, and beside it the card that sums it up. */
.two-columns { display: grid; gap: 2rem; grid-template-columns: minmax(0, 1fr); align-items: start }
.two-columns > .stack { gap: 1.75rem }
@media (min-width: 60rem) {
  .two-columns { grid-template-columns: minmax(0, 1fr) 24rem }
}

.doorway { max-width: 27rem; padding-top: 12vh }
.doorway-brand {
  display: flex;
  gap: 0.6rem;
  align-items: center;
  font-size: 1.5rem;
  font-weight: 650;
  color: var(--primary-text);
}
.doorway-brand svg { width: 2rem; height: 2rem }

.signed-out { visibility: hidden }
.sign-in-again { width: 26rem; border: 0; background: none; box-shadow: none }
.sign-in-again[open] { display: grid; gap: 1rem }
.sign-in-again > .row { order: -1 }
.sign-in-again::backdrop { background: var(--background) }
