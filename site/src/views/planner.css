.halves {
  display: grid;
  grid-template-columns: repeat(2, minmax(0, 1fr));
  align-items: start;
  gap: 1rem 2rem;
}

fieldset { min-width: 0 }

/* The fields scroll, so that what they win stays in view however many jobs there are. */
.cuts {
  display: grid;
  grid-template-columns: repeat(auto-fill, minmax(min(15rem, 100%), 1fr));
  align-items: start;
  gap: 0.35rem 1.5rem;
  padding: 0.5rem 0.7rem;
  border: 1px solid var(--rule);
  border-radius: 8px;
  scroll-padding-block: 2rem;
}

@media screen {
  .cuts { max-height: 21rem; overflow-y: auto }
}

label {
  display: grid;
  grid-template-columns: minmax(0, 1fr) 4.5rem;
  align-items: center;
  gap: 0 0.6rem;
}

label span { grid-area: 1 / 1; overflow-wrap: anywhere; font-weight: 400 }
label small { grid-column: 1 / -1 }
input { grid-area: 1 / 2; min-width: 0; text-align: right }

@media screen and (max-width: 62rem) {
  .halves { grid-template-columns: minmax(0, 1fr) }
  .cuts { max-height: 12rem }
}

@media (max-width: 36rem) {
  .dot { display: none }
}
