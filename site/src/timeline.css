.timeline { --disc: 1.5rem; print-color-adjust: exact }
ul { margin: 0; padding: 0; list-style: none }
small { display: block; color: var(--muted-foreground); font-size: .82rem }

/* The axis and every row share these columns. */
.axis, li {
  display: grid;
  grid-template: "name track beyond verdict" / minmax(9rem, 13rem) 1fr 6.25rem 12.5rem;
  margin: 0;
  border-bottom: 1px solid var(--border);
}
li { min-height: 3.9rem; break-inside: avoid }
li:hover { background: var(--muted) }

.name { grid-area: name; align-self: center; padding: .5rem 1.25rem .5rem 0; overflow-wrap: anywhere }
.verdict { grid-area: verdict; align-self: center; padding-left: .9rem; font-size: .9rem }
.verdict button { display: block; font-size: .82rem }
.track { grid-area: track; position: relative }
.track > * { position: absolute }

/* This is the time after she has left. */
.beyond { grid-area: beyond; border-left: 2px solid var(--foreground); padding-left: .9rem }
li .beyond {
  display: flex;
  gap: .15rem;
  align-items: center;
  background: repeating-linear-gradient(135deg, transparent 0 6px, var(--secondary) 6px 8px);
}

.axis { height: 3.1rem; font-size: .82rem }
.axis .beyond { align-content: end; padding-bottom: .2rem; font-weight: 600; line-height: 1.3 }
.month { bottom: 0; padding: 0 0 .2rem .3rem; border-left: 1px solid var(--border); color: var(--muted-foreground); white-space: nowrap }
.month small { display: inline; margin-left: .2rem; font-size: .7rem }
.today-flag { top: 0; translate: -50%; padding: 0 .45rem; border-radius: 1rem; background: var(--primary); color: var(--primary-foreground); font-weight: 600 }
.gridline, .today { inset-block: 0 -1px; border-left: 1px solid var(--border) }
.today { border-left: 2px solid var(--ring); translate: -1px; opacity: .55 }
.away { min-width: 2px; background: color-mix(in srgb, var(--warning-mark) 20%, var(--background)) }
.track .away { inset-block: 0 }
.legend .away { width: var(--disc); height: var(--disc) }

.bar { top: 50%; translate: 0 -50%; border-top: 4px solid; opacity: .55 }
.bar.primary { color: var(--primary-text) }
.bar.success { color: var(--success) }
.bar.warning { color: var(--warning-mark) }
.bar.danger { color: var(--destructive); border-top: 3px dashed }

.mark { top: 50%; translate: -50% -50% }
.disc {
  z-index: 1;
  display: inline-grid;
  flex: none;
  place-items: center;
  width: var(--disc);
  height: var(--disc);
  border: 1.5px solid;
  border-radius: 50%;
  background: var(--background);
  color: var(--primary-text);
}
.disc :global(svg) { width: 62%; height: 62% }
.disc.rehearsal { border-radius: 4px }
.disc.passed { border-color: var(--success); background: var(--success); color: var(--background) }
.disc.missing { border-style: dashed; background: var(--destructive-soft); color: var(--destructive) }
.tick { width: 6px; height: 6px; border-radius: 50%; background: var(--input) }
.tick.overdue { z-index: 1; width: 11px; height: 11px; background: var(--warning-mark) }

.legend { --disc: 1.25rem; display: flex; flex-wrap: wrap; gap: .4rem 1.25rem; margin-top: .9rem; color: var(--muted-foreground); font-size: .82rem }
.legend > span { display: inline-flex; gap: .4rem; align-items: center }

/* With little room, a task's name and outlook go above its track. */
@media screen and (width < 60rem) {
  .axis, li { --disc: 1.2rem; grid-template: "name name" "verdict verdict" "track beyond" 2.4rem / 1fr 5rem }
  .axis { grid-template: "track beyond" / 1fr 5rem }
  .name { padding: .7rem 0 0 }
  .verdict { padding: 0 0 .35rem }
  .name small, .verdict small, .verdict button { display: inline; margin-left: .5rem }
  .track { margin-left: .6rem }
  .beyond { padding-left: .7rem }
  .month:nth-child(even) { display: none }
}
