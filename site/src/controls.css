.controls { display: flex; flex-wrap: wrap; align-items: center; gap: 0.25rem }
.play { min-width: 8rem }
.tools { display: flex; margin-left: auto }
p { flex: 1; margin: 0; color: var(--faded); font-size: 0.85rem; text-align: center }

@media (width < 70rem) {
  p { order: -1; flex-basis: 100% }
}

@media (width < 32rem) {
  .controls { justify-content: center }
  .play { flex: 1 }
  .tools { flex-basis: 100%; justify-content: space-between }
  button { padding-inline: 0.4rem }
}
