ul { display: grid; gap: 0.4rem; margin: 0; padding: 0; list-style: none }
li { display: grid; grid-template-columns: 1fr auto; margin: 0; padding-left: 0.6rem; border-left: 4px solid var(--crew); line-height: 1.3 }
small { grid-area: 2 / 1 / 3 / 3; font-size: 0.8rem }
.recall { grid-area: 1 / 2; font-size: 0.8rem }
.list-work { grid-area: 1 / 2; padding-block: 0 }
p { margin: 0.6rem 0 0; font-size: 0.8rem; color: var(--muted-foreground) }
p strong { color: var(--foreground) }
label { margin-top: 0.4rem; font-size: 0.8rem }
