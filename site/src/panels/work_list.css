.work-list { container-type: inline-size; outline: none }
h2 { display: flex; justify-content: space-between; margin: 0 0 0.4rem }
p { max-width: none; margin: 0 }
.rows { gap: 0 }
.rows :global(li) { margin: 0; padding: 0; border: 0; background: none; box-shadow: none }

.entry { display: grid; flex: 1; grid-template-columns: auto 5.5rem 5.5rem 5.5rem 1fr auto; align-items: center; gap: 0 0.6rem; padding-inline: 0.3rem; border-radius: 6px }
.picked { background: var(--muted) }
.list-place { width: 1.3rem; border-radius: 50%; background: #fffaf0; color: #14232b; font-size: 0.75rem; font-weight: 700; line-height: 1.3rem; text-align: center }
.load { color: var(--muted-foreground); white-space: nowrap }
.load strong { color: var(--tint) }
.tools { display: flex }

@container (width < 42rem) {
  .entry { grid-template-columns: auto 1fr auto 5rem; column-gap: 0.4rem; padding-top: 0.3rem }
  .load { text-align: right }
  .outlook { grid-area: 2 / 1 / 3 / 4; font-size: 0.8rem }
  .tools { grid-area: 2 / 4; justify-self: end }
}
