.rack { --beam: max(1.6rem, var(--place) * 0.28); position: relative }

.beam {
  position: absolute;
  inset: 0 calc(var(--place) * -0.33) auto;
  height: var(--beam);
  border-inline: calc(var(--place) * 0.1) solid #a98a4a;
  border-radius: 4px;
  background:
    linear-gradient(#ffffff26, transparent 35%, #00000066),
    repeating-linear-gradient(45deg, transparent 0 9px, #d8b56a40 9px 10px),
    repeating-linear-gradient(-45deg, transparent 0 9px, #d8b56a40 9px 10px),
    var(--lacquer);
  box-shadow: 0 6px 14px #0009;
}

.post {
  position: absolute;
  inset-block: 0 calc(var(--place) * -0.1);
  width: calc(var(--place) * 0.11);
  background:
    linear-gradient(90deg, #0007, #fff2 40%, #0009),
    linear-gradient(#2a1712 30%, #a98a4a 0 33%, var(--lacquer) 0 72%, #a98a4a 0 75%, #2a1712 0);
}

.post.left { right: calc(100% + var(--place) * 0.05) }
.post.right { left: calc(100% + var(--place) * 0.05) }

.post::after {
  content: "";
  position: absolute;
  inset: auto -110% 0;
  height: 8%;
  border-radius: 50% 50% 2px 2px / 100% 100% 2px 2px;
  background: linear-gradient(90deg, #33402f, #b8964f 40%, #24362c);
}

.rack :global(.sortable) { display: flex; flex-wrap: nowrap; gap: 0; margin: 0; padding: 0 }

.rack :global(.sortable-row) {
  display: grid;
  gap: 0;
  padding: 0;
  border: 0;
  background: none;
  box-shadow: none;
}

/* The grip goes beside the bell's shank. */
.rack :global(.sortable-handle) {
  z-index: 1;
  grid-area: 1 / 1;
  place-self: start;
  display: grid;
  place-items: center;
  width: 44%;
  min-width: 0;
  height: max(1.3rem, var(--place) * 0.3);
  min-height: 0;
  margin: var(--beam) 0 0;
  padding: 0;
  background: none;
}

.rack :global(.sortable-handle)::before {
  content: "";
  width: 15px;
  height: 10px;
  background: radial-gradient(circle, var(--faded) 1.1px, transparent 1.5px) 0 0 / 5px 5px;
  opacity: 0.7;
}

.place { grid-area: 1 / 1; display: grid; justify-items: center; width: var(--place) }

/* A grip can't shrink as a bell does, so small bells hang from longer hooks, which make room for it. */
.turn {
  --drop: max(0px, (4.5rem - var(--place)) * 0.5);
  display: block;
  width: 100%;
  padding: var(--drop) 0 0;
  cursor: inherit;
}

.turn, .turn:hover { background: linear-gradient(#a98a4a 0 0) top / 3.5% var(--drop) no-repeat }
.turn:hover { filter: brightness(1.15) }
.turn.hinted { filter: brightness(1.25) drop-shadow(0 0 10px var(--paper)) }

.voice {
  display: grid;
  place-items: center;
  width: min(3.2rem, 92%);
  height: var(--beam);
  min-height: 0;
  padding: 0;
  border: 2px solid var(--ink);
  border-radius: 0.5rem;
  background: var(--voice);
  color: var(--ink);
  font-size: clamp(0.72rem, var(--place) * 0.16, 1.05rem);
  font-weight: 700;
  line-height: 1;
}

.voice.missed {
  border: 2px dashed var(--silent);
  background: var(--ink);
  color: var(--silent);
  box-shadow: 0 0 16px var(--silent);
}
