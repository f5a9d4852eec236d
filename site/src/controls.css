aside {
  display: grid;
  grid-template-columns: repeat(auto-fit, minmax(13rem, 1fr));
  align-content: start;
  gap: 0.5rem 1.75rem;
  border-top: 2px solid var(--ink);
}

h2 { margin: 0; font-size: 0.875rem; line-height: 2.25rem; }

@media screen and (width < 66rem) {
  aside { grid-column: 1 / -1; }
}
