.export { width: 42rem; max-width: calc(100vw - 1.5rem) }
pre { margin-top: 0.75rem; white-space: pre-wrap }

@media screen {
  pre { max-height: 55dvh; overflow-y: auto }
}

@media print {
  .alert, footer { display: none }
}
