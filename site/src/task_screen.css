.back { display: inline-flex; gap: .35rem; align-items: center; justify-self: start; text-decoration: none }
hgroup .row { --gap: .5rem; margin-top: .4rem }

.verdict { display: flex; flex-wrap: wrap; gap: .75rem; align-items: center; justify-content: space-between }
.verdict p { flex: 1 1 18rem; margin: 0 }
.verdict strong { font-size: 1.15rem }
small { display: block; font-size: .9rem }

.stages { display: grid; grid-template-columns: repeat(auto-fit, minmax(13rem, 1fr)); gap: .75rem; padding: 0; list-style: none }
.stages li { display: flex; gap: .85rem; align-items: center; margin: 0; padding: 1rem }
.disc { display: grid; flex: none; place-items: center; width: 2.75rem; aspect-ratio: 1; border: 2px solid; border-radius: 50%; color: var(--primary-text); font-size: 1.2rem }
.passed .disc { border-color: var(--success); background: var(--success); color: var(--background) }
.missing .disc { border-style: dashed }
.missing .disc, .missing small { color: var(--destructive) }
