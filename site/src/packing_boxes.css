ul { margin: 0; padding: 0; list-style: none }

.recipe { --picture: 3rem; display: grid; grid-template-columns: repeat(auto-fit, minmax(6.4rem, 1fr)); gap: .9rem .5rem; padding: 1rem .5rem; border-radius: 18px; background: light-dark(#f6ead3, #2b2317) }
.recipe li { display: grid; align-content: start; justify-items: center; line-height: 1.3; text-align: center }

.names { margin-top: .8rem; display: grid; grid-template-columns: repeat(auto-fill, minmax(10rem, 1fr)); gap: .5rem }
.names > * { padding: .6rem .8rem; border: 1px solid var(--border); border-radius: 12px; background: var(--card); overflow-wrap: anywhere }
.number { padding: .05em .35em; border: 1px solid; border-radius: 6px; white-space: nowrap }

.slips { display: grid; grid-template-columns: repeat(auto-fill, minmax(min(100%, 20rem), 1fr)); gap: .8rem }
.slip { padding: 1rem; break-inside: avoid }
.slip label { font: inherit }
.slip > small { display: block; margin-top: .6rem }
.slip li { display: grid; grid-template-columns: 5.6rem 1fr auto; align-items: center; gap: .5rem; margin-top: .5rem; line-height: 1.2 }
.slip .badge { justify-content: center; font-weight: 600 }
.slip.packed ul { opacity: .5 }
