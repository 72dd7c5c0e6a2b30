.stage { position: relative; overflow: hidden; border: 1px solid var(--border); border-radius: 10px; background: var(--card) }
.picture { position: relative; margin: 0; padding: 0 }
