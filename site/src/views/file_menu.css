.stack { --gap: 0.5rem }
.stack :global(button) { justify-content: start; width: 100% }

.example-notice {
  display: flex;
  align-items: center;
  justify-content: space-between;
  gap: 1rem;
  padding: 0.6rem 1rem;
  border: 1px dashed var(--primary-text);
  border-radius: 0.8rem;
  background: var(--card);
  font-size: 0.9rem;
}

.example-notice button { flex: none }
