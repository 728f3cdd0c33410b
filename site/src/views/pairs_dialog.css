/* It hangs from the top, so that its field stays put as the list grows. */
.pairs { width: 32rem; max-width: calc(100vw - 1.5rem); max-height: 88dvh; margin-top: 6dvh }
.list, p { margin: 0; overflow-wrap: anywhere }
.list:empty { display: none }
.list li { padding-block: 0.3rem }
