/* The middle of the slider's thumb stops this far short of each end. */
.marks {
  position: absolute;
  inset-inline: 0.55rem;
  display: flex;
  height: 1em;
  margin: 0;
  padding: 0;
  font-size: 0.7rem;
  line-height: 1;
  list-style: none;
  pointer-events: none;
}

.marks.drop { bottom: calc(50% + 0.45rem) }
.marks.slip { top: calc(50% + 0.45rem) }
li { position: relative; flex-basis: 0; margin: 0 }
li + li:not(:last-child) { min-width: 1em }
li :global(.sign) { position: absolute; right: 0; translate: 50% }
