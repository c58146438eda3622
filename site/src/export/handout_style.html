<style>
  body { max-width: 44rem; margin: 2rem auto; padding: 0 1rem; font: 17px / 1.45 Georgia, serif }
  svg { width: 100% }
  section { margin: 1.5rem 0; padding-left: 1rem; border-left: 4px solid var(--color) }
  section, svg { break-inside: avoid }
  h3 { margin: 0; color: var(--color) }
  ol, ul, p { margin: 0.5rem 0 }
  bdi { display: inline-block }
  .reinforcing { --color: #b84e08 }
  .balancing { --color: #0b7a75 }
  article h3 { margin-top: 1rem; break-after: avoid }
  .warning { font-style: italic }
</style>
