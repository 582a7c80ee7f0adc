.showcase {
  display: flex;
  flex-direction: column;
  width: clamp(28rem, 100dvh - 12rem, 46rem);
  max-width: calc(100vw - 1rem);
  max-height: calc(100dvh - 1rem);
  padding: 0.75rem 0.75rem 1.25rem;
  border: 1px solid #54442a;
  background: #04050b;
  text-align: center;
}

/* The picture gives up the room that a warning needs. */
.showcase :global(.picture) { width: 100%; min-height: 0; max-height: calc(100dvh - 11.5rem); }
.showcase :global(.warning) { justify-content: center; margin-top: 0.5rem; }
.showcase .row { justify-content: center; margin-top: 0.6rem; }
.forget { color: var(--muted-foreground); font-weight: 400; }
h2 { margin: 0; color: var(--brass); font: italic 1.6rem var(--font-heading); }
p { margin: 0; color: var(--muted-foreground); }

/* Here the buttons take two lines. */
@media (width <= 28rem) {
  .showcase :global(.picture) { max-height: calc(100dvh - 14.75rem); }
}
