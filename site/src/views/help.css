.help { width: 930px; max-width: calc(100vw - 20px); line-height: 1.35 }
.help p { color: inherit }
.help ul { padding: 0; list-style: none }
.help li { margin-block: 0.35em }
.help b { color: var(--red-ink) }
.help :global(.shortcuts) { display: grid; grid-template-columns: repeat(auto-fit, minmax(230px, 1fr)); gap: 0 32px }
