.choice { display: grid; grid-template-columns: repeat(2, minmax(0, 1fr)); align-items: start; gap: 1.5rem }
.back { display: none }

/* With no room for both, the preview takes the list's place. */
@media (max-width: 70rem) {
  .choice { grid-template-columns: minmax(0, 1fr) }
  .made .candidates, .choice:not(.made) .outcome { display: none }
  .back { display: block }
}
