p { margin: 0 }
p > span { margin-left: 0.75rem; white-space: nowrap }

.plans { display: grid; grid-template-columns: repeat(auto-fill, minmax(18rem, 1fr)); gap: 1rem; margin-top: 0.75rem }

article { display: grid; grid-template-rows: auto 1fr; overflow: hidden; border: 1px solid var(--border); border-radius: var(--radius); background: var(--card) }
h3 { display: flex; align-items: center; gap: 0.5rem; margin: 0; font-size: 0.92rem }
footer { display: flex; justify-content: space-between; margin-top: auto }
.about { display: flex; flex-direction: column; gap: 0.5rem; padding: 0.75rem; font-size: 0.85rem }
.owners { overflow-wrap: anywhere }
