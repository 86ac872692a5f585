legend { overflow-wrap: anywhere }
legend .muted { font-weight: normal }
.dates { display: grid; grid-template-columns: repeat(auto-fill, minmax(9rem, 1fr)); gap: .5rem }
