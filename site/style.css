@import "stet/look";

@palette { color: #0f7b6c; gray: warm }

:root {
  --page-margin: clamp(0.75rem, 2vw, 1.25rem);
  --desk: light-dark(#f7f4ee, #151412);
  --free: light-dark(#179683, #3cc4ad);
  --clash: light-dark(#c8402f, #f58a7a);
  --caution: light-dark(#9a5b00, #f0b54f);
}

html, body { background: var(--desk) }

.app > main { max-width: 110rem; margin-inline: auto; padding: 1rem var(--page-margin) 3rem }

/* Notices are drawn above dialogs, and in a small window any corner could have "Add to class". */
.toasts.withheld { display: none }
