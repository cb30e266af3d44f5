/* The words are wider than Skip, since a scroll bar may go as the night ends. */
.choices { display: grid; grid-template-columns: minmax(0, 1fr) calc(var(--skip-width) + 10px); gap: 7px; }

.choices :global(button) { height: auto; padding-inline: 6px; white-space: normal; }

.freed {
  display: grid;
  grid-area: 1 / 2 / span 3;
  gap: 6px;
  place-content: center;
  justify-items: center;
  padding: 0 8px;
  border-radius: var(--radius);
  outline-offset: -2px;
  text-align: center;
}
