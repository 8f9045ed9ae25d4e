.echo {
  display: flex;
  flex-wrap: wrap;
  align-items: center;
  gap: 0 0.5rem;
  width: var(--anchor-width);
  max-width: 100%;
  min-height: calc(var(--control-height) + 0.5rem);
  padding: 0.3rem 0.7rem;
  border: 1px solid var(--border);
  border-radius: var(--radius);
  background: var(--well);
  box-shadow: var(--shadow-md);
  line-height: 1.3;
}
