.register { --spacing: 3px; background: none }
h2 { margin: 0 0 0.4rem; text-wrap: wrap }
strong { color: var(--tint) }
.register :global(td) { white-space: nowrap }
.pages { margin-top: 0.6rem }

@media (width < 30rem) {
  .register :global(:is(th, td):last-child) { display: none }
  .register :global(:is(th, td):not(:first-child)) { padding-inline-start: 0 }
}
