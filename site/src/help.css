.help { width: 36rem; max-width: calc(100vw - 1rem) }
.story { color: var(--faded); font: italic 1.1rem/1.4 var(--font-heading) }

li + li { margin-top: 0.5rem }
b { color: var(--voice) }
.silent { color: var(--silent) }
