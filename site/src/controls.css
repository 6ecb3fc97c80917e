.controls { display: flex; flex-wrap: wrap; align-items: center; gap: 0.25rem }
.performing { display: flex; gap: 0.75rem }
.play { min-width: 8rem }
.repeat { display: flex; align-items: center; gap: 0.35rem; cursor: pointer }
.repeat input { margin: 0 }
.tools { display: flex; margin-left: auto }
p { flex: 1; margin: 0; color: var(--faded); font-size: 0.85rem; text-align: center }

@media (width < 76rem) {
  p { order: -1; flex-basis: 100% }
}

/* My answer comes and goes. It takes a row under the tools, so that they stay under the finger. */
@media (width < 60rem) {
  .controls { align-items: start }
  .tools { flex-wrap: wrap }
  .answer { order: 1; width: 0; min-width: 100%; padding-inline: 0 }
}

@media (width < 32rem) {
  .controls { justify-content: center }
  .performing { flex: 1; gap: 0.4rem }
  /* That's room for Perform in a phone's larger type too, so the row doesn't change for Stop. */
  .play { flex: 1; min-width: 6.3em }
  .tools { flex-basis: 100%; justify-content: space-between }
  button { padding-inline: 0.4rem }
}
