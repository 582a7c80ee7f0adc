p { scroll-margin-block: 0.5rem; }
