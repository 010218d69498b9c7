.wall { padding: 0; overflow: hidden }
.wall * { margin-block: 0 }
.sides { display: grid; grid-template-columns: minmax(0, 1fr) 32px minmax(0, 1fr) }
.wall-side { display: grid; align-content: start; gap: .75rem; padding: 1rem }
.wall-side > p a { font: 600 1.1rem var(--font-heading); color: inherit; text-decoration: none }
.wall-side > p a:hover { text-decoration: underline }
.bricks { background: var(--primary-text); opacity: .85; mask: url(./bricks.svg) 0 0 / 32px 20px }
small { display: block; color: var(--muted-foreground) }
footer { display: flex; align-items: center; justify-content: space-between; gap: 1rem; padding: .65rem 1rem; border-top: 1px solid var(--border); background: var(--muted) }
footer > :last-child { flex: none }

@media (max-width: 56rem) {
  .name-groups { grid-template-columns: minmax(0, 1fr) }
}
