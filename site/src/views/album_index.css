.album { width: 1120px; max-width: calc(100vw - 20px) }
.row button { border: 1px solid var(--gilt); background: #fffaee }

.pages {
  display: grid;
  grid-template-columns: repeat(auto-fill, minmax(min(160px, 36vw), 1fr));
  gap: 6px;
  margin: 0;
  padding: 0;
  list-style: none;
}

.pages li { margin: 0 }
.pages button { display: grid; gap: 0; width: 100%; padding: 6px; border-radius: 4px; font-size: 0.95rem; line-height: 1.25; text-align: center }
.row button:hover, .pages button:hover { background: #b8954f33 }
.pages button[aria-current] { box-shadow: inset 0 0 0 2px var(--gilt) }
.pages small, #stars { color: var(--sepia) }

/* With six to a row, the pictures shrink until all four rows fit. The rest takes about 420px. */
@media (min-width: 1140px) {
  .pages :global(.picture) { max-width: max(100px, (100dvh - 420px) / 4 * 7 / 5); margin-inline: auto }
}
