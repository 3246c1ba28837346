.picker {
  display: grid;
  grid-template-columns: repeat(auto-fill, minmax(clamp(8.5rem, 30%, 14rem), 1fr));
  gap: 0.5rem;
  margin: 0;
  padding: 0;
  list-style: none;
}
li { margin: 0 }
li button { position: relative; display: grid; gap: 0.2rem; width: 100%; padding: 0.5rem; border-radius: 0.7rem; text-align: left }
li button:hover { background: rgb(255 255 255 / 0.08) }
li button[aria-current="true"] { background: rgb(245 165 36 / 0.18) }

.plan { width: 100%; height: auto; aspect-ratio: 16 / 9; margin-bottom: 0.2rem; border-radius: 0.4rem }
.best { display: flex; align-items: center; justify-content: space-between }
.sleepers { position: absolute; top: 0.8rem; right: 0.8rem; padding: 0 0.5rem; border-radius: 1rem; background: var(--sleep); color: white; font-weight: 600 }
