header {
  display: flex;
  flex-wrap: wrap;
  align-items: center;
  gap: 0.5rem 0.75rem;
  padding: 0.6rem max(1rem, 50vw - 49rem);
  background: var(--ink);
  color: #fff;
}

header img { width: 2.1rem }
hgroup { flex: 1 1 6rem; display: block; min-width: 0 }
h1 { margin: 0; overflow: hidden; font-size: 1.15rem; line-height: 1.25; text-overflow: ellipsis; white-space: nowrap }

hgroup p {
  margin: 0;
  color: var(--glow);
  font-size: 0.65rem;
  font-weight: 700;
  letter-spacing: 0.1em;
  text-transform: uppercase;
}

main {
  display: grid;
  grid-template-columns: minmax(0, 1fr) 18rem;
  gap: 0.85rem;
  max-width: 100rem;
  margin: 0 auto;
  padding: 0.85rem 1rem 3rem;
}

@media (max-width: 1240px) {
  main { grid-template-columns: minmax(0, 1fr) }
}

aside { display: grid; grid-template-rows: auto 1fr; gap: 0.85rem; outline: none }

@media (min-width: 701px) and (max-width: 1240px) {
  aside { grid-template: auto / 20rem minmax(0, 1fr) }
}

.across { margin: 0; grid-column: 1 / -1 }

/* A dialog is printed in place of the page, which would still take up its sheets. */
@media print {
  .app:has(:global(dialog[open])) > :is(header, main) { display: none }
}
