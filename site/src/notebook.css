.notebook { width: min(46rem, 100%) }
.stamp { max-width: none; display: flex; align-items: center; gap: .5rem; padding-bottom: .5rem; border-bottom: 3px double; color: var(--primary-text); font-size: .8rem; font-weight: 600; letter-spacing: .1em; text-transform: uppercase }
.note-text { margin: 0; font: 1.125rem/1.55 var(--font-heading); white-space: pre-wrap }
.withheld { display: flex; align-items: center; gap: .5rem; margin: 0 }
form { gap: .5rem }
form footer { padding: 0; border: 0 }
article { --gap: .6rem }
