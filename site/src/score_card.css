.points { font: 600 3.5rem / 1 var(--font-heading); color: var(--primary-text) }
dt small { display: block; color: var(--muted-foreground) }
