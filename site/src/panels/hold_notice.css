.hold-notice {
  display: flex;
  align-items: center;
  justify-content: center;
  gap: 0.6rem;
  padding: 0.5rem 1rem;
  background: #9e1f30;
  color: white;
  --primary-text: white;
}

p { max-width: none; margin: 0 }

/* Where there's room it lies over the sky, so that nothing moves when it appears. */
@media (width >= 62rem) {
  .hold-notice { position: absolute; inset: 0 0 auto }
}
