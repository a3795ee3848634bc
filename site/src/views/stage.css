.stage { display: flex; flex: 1; flex-direction: column; min-height: 12rem }
.picture { position: relative; flex: 1 }

/* Clubs fly all over the picture, so words go below it. Either caption takes the same room. */
.caption { background: var(--strip); line-height: 1.2; text-align: center }
.caption p { align-content: center; width: fit-content; min-height: 2.4em; margin-inline: auto }
.banner :global(strong) { margin-inline-end: 0.2em; color: var(--side); font: bold 1.8em / 1 var(--font-heading) }
.stamp { font-weight: bold; letter-spacing: 0.2em; text-transform: uppercase }

/* A small picture can spare only a line. */
@variant small {
  .caption { font-size: 0.8rem }
  .caption p { min-height: 1.7em }
  .banner :global(strong) { font-size: 1.3em }
}

@variant sideways {
  :global(.score) + .stage { min-height: 0 }
}
