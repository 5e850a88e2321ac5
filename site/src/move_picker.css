.picker {
  display: grid; grid-template-columns: 1fr auto 1fr; gap: 0.75rem; align-items: end;
  padding: 1.5rem; border-radius: 1rem;
  background: linear-gradient(100deg, color-mix(in oklab, var(--origin) 14%, var(--card)), color-mix(in oklab, var(--goal) 14%, var(--card)));
}
.picker :global(input) { width: 100%; height: 3rem; padding-inline: 1rem; font-size: 1.15rem; background: var(--card) }
button { margin-bottom: 0.8rem }

.origin { --station: var(--origin) }
.goal { --station: var(--goal) }
span { display: flex; gap: 0.5rem; align-items: center; font-weight: 600 }
span::before { content: ""; width: 0.8rem; height: 0.8rem; border-radius: 50%; background: var(--station) }

@media (max-width: 40rem) {
  .picker { grid-template-columns: 1fr; gap: 0.25rem; padding: 1rem }
  button { justify-self: end; margin-bottom: -1.6rem; rotate: 90deg }
}
