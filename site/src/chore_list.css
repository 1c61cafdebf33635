.chores { padding: 0.6rem 1rem; border: 1px solid var(--border); border-radius: var(--radius); background: var(--paper) }
