.verdict {
  position: absolute;
  inset: auto 0 6px;
  display: flex;
  align-items: center;
  gap: 1.1em;
  width: fit-content;
  max-width: calc(100% - 12px);
  margin: auto;
  padding: 0.5em 1.4em 0.5em 0.9em;
  border-radius: 3px;
  background: var(--cream);
  color: #2f251b;
  box-shadow: 0 6px 22px #0009;
  animation: arrive 0.3s ease-out;
}

.summary { margin-bottom: 0.45em; font-size: 1.1em }
.summary small { display: block; color: var(--sepia); font-size: 0.9em }
.onward { display: flex; flex-wrap: wrap; gap: 6px 8px }
.onward button:not(.primary) { border: 1px solid var(--gilt); background: #fffaee }

.postmark {
  display: grid;
  flex: none;
  place-content: center;
  width: 6em;
  height: 6em;
  border: 5px double;
  border-radius: 50%;
  color: #23367d;
  line-height: 1.25;
  text-align: center;
  rotate: -12deg;
  animation: strike 0.25s 0.25s ease-in backwards;
}

.postmark strong { border-top: 1px solid; font-size: 1.05em; text-transform: uppercase }
.postmark.returned { color: var(--red-ink) }

/* An envelope that was left with its ink run comes back with the slip already on it. */
.still, .still .postmark { animation: none }

@keyframes arrive { from { opacity: 0; translate: 0 20px } }
@keyframes strike { from { opacity: 0; scale: 2.2 } }

@media (max-width: 820px), (max-height: 620px) { .verdict { font-size: 0.78rem } }
@media (prefers-reduced-motion: reduce) { .verdict, .postmark { animation: none } }
