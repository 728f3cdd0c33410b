.absence { margin: 0; color: var(--caution); font-size: 0.78rem; font-weight: 500 }
.absence:not(:last-child) { margin-bottom: 0.5rem }
