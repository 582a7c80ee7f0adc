section {
  display: grid;
  gap: 0.25rem;
  padding-left: 0.75rem;
  border-left: 2px solid;
  scroll-margin-block: 0.5rem;
}

/* There's always room for three leads of two lines each, so nothing jumps as the slider moves. */
.leads { display: grid; grid-template-rows: repeat(3, minmax(2.25rem, auto)); gap: 0.25rem; }
.leads p { align-self: center; color: var(--muted-foreground); font-style: italic; }

.lead {
  flex-wrap: wrap;
  justify-content: space-between;
  gap: 0 0.5rem;
  min-height: 0;
  padding: 0 0.6rem;
  font-weight: 400;
  font-variant-numeric: tabular-nums;
  line-height: 1.1;
  text-align: start;
  white-space: normal;
}

.lead small { color: var(--brass); font-size: 0.82rem; }
.lead[aria-current="true"] { box-shadow: inset 0 0 0 1px var(--brass); }
.invitation { color: var(--muted-foreground); font-size: 0.82rem; }
