/* The page's layouts, and the sizes of window at which they change. A style sheet picks one by
   name, as in `@variant compact { … }`, and the build turns that into the media query that's here.
   Several can hold at once. With none, it's the wide layout, whose controls are all in one row.

   This way of naming them is Tailwind's, but the page has none of its styles. */
@import "tailwindcss/theme";

/* layout.tests tries both sides of each of these sizes, so move its own along with them. */
@theme {
  --*: initial;

  --small-stamps-width: 1120px;
  --icons-width: 1000px;
  --medium-width: 960px;
  --past-medium-width: 961px; /* Keep this one more than --medium-width. */
  --narrow-width: 720px; /* Keep narrow_width_px in this_round.stet the same. */
  --sideways-width: 667px; /* The narrowest sideways phone that README.md promises to fit. */
  --one-row-width: 600px;
  --small-phone-width: 374px;
  --tiny-phone-width: 359px;

  --short-height: 740px;
  --past-short-height: 741px; /* Keep this one more than --short-height. */
  --short-phone-height: 620px;
  --low-height: 567px; /* One less than the shortest upright phone that README.md promises to fit. */
  --landscape-height: 500px;
  --very-low-height: 400px;
}

/* These change the whole page. */

/* A tablet, or anything narrower. The scene shows only its middle, and the cards go two abreast. */
@custom-variant medium {
  @media (max-width: --theme(--medium-width)) { @slot; }
}

/* A low window has as little room. The scene drops its sign and lights, and the controls close up. */
@custom-variant medium-or-low {
  @media (max-width: --theme(--medium-width)), (max-height: --theme(--low-height)) { @slot; }
}

/* An upright phone. The margins shrink, the toolbar takes two rows, and charts lose their labels. */
@custom-variant narrow {
  @media (max-width: --theme(--narrow-width)) { @slot; }
}

/* Narrow or low, as a phone is either way up. The scores, the advice and the receipt are smaller. */
@custom-variant compact {
  @media (max-width: --theme(--narrow-width)), (max-height: --theme(--low-height)) { @slot; }
}

/* A phone on its side is too low for the controls to go under the scene, so they go beside it. */
@custom-variant side-by-side {
  @media (max-height: --theme(--landscape-height)) and (orientation: landscape),
    (max-height: --theme(--low-height)) and (min-width: --theme(--sideways-width)) { @slot; }
}

/* These change the controls. */

/* The rail gets a row of its own when it's compact, or in a medium window that has the height. */
@custom-variant rail-above {
  @media (max-width: --theme(--narrow-width)), (max-height: --theme(--low-height)),
    (max-width: --theme(--medium-width)) and (min-height: --theme(--past-short-height)) { @slot; }
}

/* The tickets shrink when it's compact, or in a medium window that's too short for that row. */
@custom-variant small-tickets {
  @media (max-width: --theme(--narrow-width)), (max-height: --theme(--low-height)),
    (max-width: --theme(--medium-width)) and (max-height: --theme(--short-height)) { @slot; }
}

/* At the narrow end of the wide layout, the tickets' stamps would cover each other at full size. */
@custom-variant small-stamps {
  @media (min-width: --theme(--past-medium-width))
    and (max-width: --theme(--small-stamps-width)) { @slot; }
}

/* On the shortest phones, either way up, the hand and the big button give up some height. */
@custom-variant shallow-controls {
  @media (max-width: --theme(--narrow-width)) and (max-height: --theme(--short-phone-height)),
    (max-height: --theme(--very-low-height)) { @slot; }
}

/* The big button doesn't name its key on a touch screen, or where there's no room to. */
@custom-variant no-key-label {
  @media (hover: none), (max-width: --theme(--tiny-phone-width)) { @slot; }
}

/* These change the toolbar. */

/* Its buttons' words no longer fit in the row. */
@custom-variant icons-only {
  @media (max-width: --theme(--icons-width)) { @slot; }
}

/* A narrow window that's short needs the second row's height for the game, if one row will fit. */
@custom-variant one-row-toolbar {
  @media (min-width: --theme(--one-row-width)) and (max-width: --theme(--narrow-width))
    and (max-height: --theme(--short-height)) { @slot; }
}

/* These two tighten it by steps, so that it fits even beside a scroll bar. */
@custom-variant small-phone {
  @media (max-width: --theme(--small-phone-width)) { @slot; }
}

@custom-variant tiny-phone {
  @media (max-width: --theme(--tiny-phone-width)) { @slot; }
}
