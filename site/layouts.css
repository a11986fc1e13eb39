/* Every size at which the layout changes is here, and the other sheets are for a roomy window.

   A window gets each layout that it fits, and a later one overrides an earlier. Each selector
   begins with `main`, so that it overrides the other sheets too, though they come after this one.
   src/layout.tests tries windows on both sides of these sizes. */

/* Upright: a card goes below the crab, and not beside it. */
@media (orientation: portrait) {
  main .story { inset: auto 0.75rem 0.75rem; translate: none; width: auto; max-width: 30rem; max-height: 58%; margin-inline: auto }
}

/* Wide: there's room for the advice between the stick and the buttons. */
@media (min-width: 720px) {
  main .advice-slot { position: absolute; inset: auto 17.5rem 1rem 9rem }
}

/* Very wide: there's room to center it, too. */
@media (min-width: 1000px) {
  main .advice-slot { left: 17.5rem }
}

/* Small: a phone, either way up, has smaller panels. */
@media (max-width: 600px), (max-height: 520px) {
  main .gauges, main .arms { gap: 0.2rem; width: 11.5rem; padding: 0.45rem 0.55rem 0.65rem; font-size: 0.72rem }
  main .advice-slot { font-size: 0.8rem; line-height: 1.25 }
}

/* Small or middling: a taller Arms panel would hide the crab, so its chart and its colors shrink. */
@media (max-width: 600px), (max-height: 520px), (max-width: 999px) and (max-height: 719px) {
  main .arms { margin-bottom: 0; padding-block: 0.2rem; line-height: 1.15 }
  main .arms p { margin: 0 }
  main .patches { margin-top: 1px }
  main .patch { height: 2.7rem; border-bottom-width: 3px }
  main .chips { margin: 0 -0.4rem -0.2rem }
  main .chips button { gap: 1px; padding: 1px 0.5px 0.2rem; font-size: 10px; line-height: 12px; letter-spacing: -0.03em }
  main .chips .count { font-size: 11px; line-height: 11px }
  main .height { top: 30% }
}

/* Small, or with a narrow card beside the crab: the cards and the pause have smaller type. */
@media (max-width: 600px), (max-height: 520px), (orientation: landscape) and (max-width: 800px) {
  main .story { gap: 0.65rem; padding: 1.1rem; font-size: 0.875rem }
  main .instructions { gap: 0.15rem; line-height: 1.25 }
  main .tally { gap: 0 }
  main h1 { font-size: 2.1rem }
  main h2 { font-size: 1.5rem }
}

/* Short: the pad's buttons are narrower. */
@media (max-height: 520px) {
  main .pad button { max-width: 4rem }
}

/* Short, with a card beside the crab: the card takes more of the width. */
@media (orientation: landscape) and (max-height: 520px) {
  main .story { left: 0.75rem; gap: 0.45rem; width: min(27rem, 52vw); font-size: 0.8rem }
}

/* A phone on its side: there's the height for only two rows. The round buttons go beside the
   gauges, and the advice goes in the pad's row. */
@media (min-width: 568px) and (max-height: 520px) {
  main .overlay { justify-content: space-between }
  main .tools { position: absolute; left: 12.5rem }
  main .height { top: 8.75rem; bottom: 6.5rem }
  main .advice-slot { position: absolute; inset: auto 13.75rem 0.5rem 8.5rem }
  main .advice, main .unseen { padding-inline: 0.6rem }
}
