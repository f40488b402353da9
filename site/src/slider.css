.slider { display: grid; grid-template-columns: 1fr auto; font-weight: 500 }
strong { font-variant-numeric: tabular-nums }
input { grid-column: 1 / -1; width: 100%; height: 22px; min-height: 0; margin: 0 }
