main {
  display: grid; grid-template: "pitch entrance" "example entrance" / minmax(0, 36rem) 23rem;
  gap: 2rem 4rem; place-content: center; align-items: center; min-height: 100dvh; padding: 2rem 1.25rem;
  background: linear-gradient(110deg, color-mix(in oklab, var(--origin) 14%, var(--background)), color-mix(in oklab, var(--goal) 14%, var(--background)));
}
.pitch { grid-area: pitch }
.example { grid-area: example }
.entrance { grid-area: entrance }
h1 { font-size: clamp(2.4rem, 6vw, 4rem); line-height: 1.02 }
p { margin-top: 1rem; font-size: 1.2rem }

@media (max-width: 60rem) {
  main { grid-template: "pitch" "entrance" "example" / minmax(0, 24rem) }
}
