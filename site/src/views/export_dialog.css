.export { width: 42rem; max-width: calc(100vw - 1.5rem) }
pre { margin-top: 0.75rem; white-space: pre-wrap }
.audience { margin: 0; font-size: 0.85rem }

@media screen {
  pre { max-height: 55dvh; overflow-y: auto }
}

@media print {
  .alert, .audience, footer { display: none }
}
