/* Every rule that depends on the window's size is here. In these queries a rem is usually 16px.

   A window has one of four layouts:

                                      | up to 40rem wide  | over 40rem wide
     under 36rem high                 | short upright     | sideways
     from 36rem to under 41rem high   | short upright     | roomy
     41rem high or more               | upright           | roomy

   Roomy is for a laptop or a tablet, and the rest are for a phone. Each block below names the layouts
   that it's for, and adds to the views' own sheets. Those come after this one, so a selector here
   begins with an id or `body` to outrank them. The first three blocks go by sizes of their own.

   The picture has no query. It's fitted by layout.stet to the height that views/sight/room.stet finds
   is left. No number here depends on layout.stet, whose constants name the few styles that do. */

/* The table and its comparison go below the picture, so the badge repeats their verdict. */
@media (width <= 62rem) {
  body main { grid-template-columns: minmax(0, 1fr); padding-inline: 0.75rem; }
  #player .beside-comparison { display: none; }
  #player .above-comparison { display: revert; }
}

/* The hint about keys would give a short window's masthead a second row. */
@media (width < 54rem) and (height < 36rem) {
  body header > .wide-only { display: none; }
}

/* Long forms are set smaller, so that they fit in the window with the controls. */
@media (width <= 40rem), (height <= 50rem) {
  #outcome.long dd { font-size: 0.9rem; line-height: 1.3; }
}

/* Roomy: the reason stays in sight while someone scrolls down a tall tree. */
@media (width > 40rem) and (height >= 36rem) {
  #player .narration { position: sticky; top: 0; z-index: 2; }
}

/* All but roomy: the badge hangs below the reason, where it takes none of its room. */
@media (width <= 40rem), (height < 36rem) {
  #player .narration .badge { position: absolute; top: calc(100% + 2px); left: 4rem; z-index: 1; }
  #player .controls { padding-inline: 0.5rem; }
  #player .stepper { column-gap: 0.25rem; }
}

/* Short upright and sideways: smaller words leave the first screen room for the first token and Play. */
@media (width <= 40rem) and (height < 41rem), (height < 36rem) {
  body main { row-gap: 0.5rem; padding-top: 0.5rem; }
  body h1 { font-size: 1.5rem; }
  body hgroup p { display: none; }
  #player .narration { row-gap: 0.25rem; padding-block: 0.25rem; }
  #player .narration h2 { font-size: 1.05rem; }
  #player .narration p, #player .what-if { font-size: 0.875rem; line-height: 1.35; }
  #player .controls { padding-block: 0.25rem; }
}

/* Upright and short upright: What if goes below the reason, and the words need more lines. */
@media (width <= 40rem) {
  body .entry input { font-size: 1rem; }
  #player .narration { flex-direction: column; align-items: start; }
  #player .practising p { max-height: 5.3lh; }
  #player .said { min-height: min(3lh, var(--reply-room)); font-size: 0.875rem; }
  #outcome.longest { padding: 0.25rem 0.5rem; }
  #outcome.longest dl { display: block; }
  #outcome.longest dt { float: left; margin-right: 0.5em; }
  #outcome.long.longest :is(dt, dd) { font-size: 0.75rem; line-height: 1.15; }

  @media (height >= 41rem) { #player .narration { --narration-reserve: 10.75rem; } }
  @media (height < 41rem) { #player .narration { --narration-reserve: 8.75rem; } }

  /* When the forms crowd it, it's the top of the picture that gives way, and not the reason. */
  @media (height >= 36rem) {
    #player .crowded { position: sticky; top: 0; z-index: 2; min-height: 0; }

    /* At just 40rem the reason lies over the picture's edge, as it does in a roomy window. */
    @media (width = 40rem) { #player .narration { z-index: 2; } }
  }
}

/* Sideways: Practise's two sets of buttons are side by side, and Watch's are in one row. */
@media (width > 40rem) and (height < 36rem) {
  #player .narration { --narration-reserve: 4.5rem; }
  #player .what-if { max-width: 10rem; white-space: normal; }
  #player .with-choices { grid-template-columns: minmax(0, 1fr) 15.5rem; align-items: end; }
  #player .stepper { row-gap: 0.25rem; }
  #player .stepper button:not(.icon) { flex: 1 0 auto; max-width: 6rem; padding-inline: 0.4rem; font-size: 0.875rem; }
  #player .stepper button:not(.icon) svg { display: none; }
  #player .stepper input { flex-basis: 4rem; }
  #player .play { min-width: 4.5rem; }
  #player .count { min-width: 4.5em; padding-inline: 0.25rem; font-size: 0.875rem; }
  #player .question { gap: 0.2rem; }
  #player .question .wide-only { display: none; }
  #player .said { min-height: var(--reply-room); line-height: 1.35; }
  #player .said, #player .choices button { font-size: 0.875rem; }
  #player .levels { flex-wrap: nowrap; overflow-x: auto; white-space: nowrap; scrollbar-width: none; }
}
