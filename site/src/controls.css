.controls { display: flex; flex-wrap: wrap; align-items: center; gap: 0.25rem }
.play { min-width: 8rem }
.tools { display: flex; margin-left: auto }
