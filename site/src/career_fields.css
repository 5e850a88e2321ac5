.job { display: grid; flex: 1; grid-template-columns: 1fr 5.5rem 5.5rem auto; gap: 0.5rem; align-items: start; padding-block: 0.4rem }
.job > * { min-width: 0 }
.job > button { margin-top: 1.6rem }
.job-type :global(input) { width: 100% }
.add { justify-self: start; align-self: start }

@media (max-width: 40rem) {
  .job { grid-template-columns: 1fr 1fr auto }
  .job-type { grid-column: 1 / -1 }
}
