.inspector { display: grid; gap: 0.65rem; align-content: start }
header { display: flex; align-items: center; gap: 0.75rem }
h2 { flex: 1; margin: 0; font: 700 1.25rem var(--font-heading) }
p, ol { margin: 0 }
ol { display: grid; gap: 0.5rem; padding-left: 1.25rem }
li { margin: 0 }

/* The buttons below stay where they are as this sentence changes. */
#condition { min-height: 2lh }

.gauges { display: grid; grid-template-columns: 1fr 1fr; gap: 1rem }
.reading { display: flex; align-items: baseline; justify-content: space-between }
.reading strong { font-size: 1.15rem; font-variant-numeric: tabular-nums }
small { color: var(--muted-foreground) }

#handover { padding-top: 0.6rem; border-top: 1px solid var(--border); font-size: 0.8rem }
#handover ul { margin: 0.3rem 0 0; padding: 0 }
#handover li { display: block }
#handover li span { float: right; font-variant-numeric: tabular-nums }
