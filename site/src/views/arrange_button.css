.refusal { flex-basis: 100%; margin: 0 }
