.stall { display: grid; grid-template-columns: repeat(auto-fit, minmax(min(100%, 24rem), 1fr)); gap: 1.25rem; min-width: 0; max-width: none; padding: 0; border: 0 }
.pill { padding: .2rem .75rem; border-radius: 1rem; background: var(--card); font-weight: 600 }
