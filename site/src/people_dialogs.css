.code {
  padding: 0.9rem;
  border: 1px dashed var(--muted-foreground);
  border-radius: var(--radius);
  font: 600 clamp(1.1rem, 5vw, 1.5rem) ui-monospace, monospace;
  text-align: center;
  user-select: all;
}

@media print {
  .not-printed { display: none }
}
