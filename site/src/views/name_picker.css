.picker { display: grid; gap: 0.375rem; min-width: 0 }
.picker > span { font-weight: 500 }
