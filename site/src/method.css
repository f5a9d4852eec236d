footer {
  display: grid;
  grid-template-columns: repeat(auto-fit, minmax(15rem, 1fr));
  gap: 0.75rem 1.75rem;
  margin-top: 2rem;
  padding-top: 0.75rem;
  border-top: 1px solid var(--rule);
}

p { margin: 0; color: var(--gray); font-size: 0.8125rem; line-height: 1.4; }
strong { color: var(--ink); }
