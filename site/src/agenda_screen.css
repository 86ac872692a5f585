.appointments { display: grid; grid-template-columns: repeat(auto-fill, minmax(min(20rem, 100%), 1fr)); gap: .75rem; padding: 0; list-style: none }
li { display: flex; gap: 1rem; align-items: center; margin: 0; padding: .85rem; overflow-wrap: anywhere }
small { color: var(--muted-foreground); font-size: .82rem }

time { display: grid; flex: none; width: 3.75rem; padding-block: .4rem; border-radius: var(--radius); background: var(--secondary); line-height: 1.2; text-align: center }
time strong { font-size: 1.5rem }
.soon time { background: var(--primary); color: var(--primary-foreground) }
.soon time small { color: inherit }

.stage { display: flex; gap: .4rem; align-items: center; margin: 0; color: var(--primary-text) }
.unready { color: var(--destructive) }
