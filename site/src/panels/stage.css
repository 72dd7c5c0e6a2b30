.stage { position: relative; overflow: hidden; border: 1px solid var(--border); border-radius: 10px; background: var(--card) }
.picture { position: relative; margin: 0; padding: 0 }

.paused {
  position: absolute;
  bottom: 0.6rem;
  left: 0.6rem;
  margin: 0;
  padding: 0.3rem 0.7rem;
  border-radius: 1rem;
  background: #0f1c24dd;
  color: var(--foreground);
  pointer-events: none;
}

.view { position: relative }

/* At their full size, the zoom buttons would cover a pier. */
@media (width < 40rem) {
  .view :global(button), .paused { zoom: 0.75 }
}
