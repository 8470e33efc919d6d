.filters { display: grid; grid-template-columns: repeat(auto-fit, minmax(15rem, 1fr)); gap: 1rem 2rem }
.room { display: grid; gap: .4rem; font-weight: 500 }
.room output { font-weight: 400 }
.species { grid-column: 1 / -1; display: flex; flex-wrap: wrap; gap: .4rem }
.species button { flex: none; border-radius: 2rem }
.species [aria-pressed=true] { background: var(--primary); color: var(--primary-foreground) }

.strain-cards {
  display: grid;
  grid-template-columns: repeat(auto-fill, minmax(min(19rem, 100%), 1fr));
  gap: 1rem;
  margin: 0;
  padding: 0;
  list-style: none;
}

.strain-card { position: relative; display: grid; grid-template-columns: auto 1fr; gap: .75rem 1rem; align-items: center }
.strain-card:hover { border-color: var(--primary) }
.strain-card h2 { margin: 0; font-size: 1.25rem; overflow-wrap: anywhere }
.strain-card p { margin: 0; overflow-wrap: anywhere }
.strain-card .availability { margin-top: .35rem }
.strain-card h2 a { color: inherit; text-decoration: none }
.strain-card h2 a::after { content: ""; position: absolute; inset: 0 }

.thermometer { grid-column: 1 / -1; display: grid; grid-template-columns: 1fr 4.6rem; gap: .75rem; align-items: center; text-align: end; font-variant-numeric: tabular-nums }
.scale { position: relative; height: 4px; border-radius: 2px; background: linear-gradient(to right, #9dbfda, #e3d9ae, #e3a077); pointer-events: none }
.scale span { position: absolute; inset-block: -2px; min-width: 4px; border-radius: 4px; background: var(--primary) }

@media (max-width: 40rem) {
  .species { flex-wrap: nowrap; overflow-x: auto; padding-bottom: .25rem }
}
