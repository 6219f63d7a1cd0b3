/* What stays put while a screen scrolls: the header, a phone's bottom bar, the form's tally and any
   passing message. Half of the height has to stay clear. src/scrolling.tests measures all of this.

   A media query can't read a variable, so if one of these heights changes, work out the two
   queries' heights again, as their comments say. */
:root {
  --header-height: 3.25rem;  /* The look sets this height. */
  --bottom-bar-room: 4rem;  /* This is a little more than the look's bar takes. */
  --tallest-tally: 10rem;  /* That's with twelve coins on a narrow phone. */

  /* How much of the window's top the header covers. */
  --header-cover: var(--header-height);

  /* Tab stops clear of the header and the bottom bar. */
  scroll-padding-block: calc(var(--header-height) + 1rem) var(--bottom-bar-room);
}

/* Whatever hides a mark has to take its presses too. A shadow or a rounded corner wouldn't. */
.tally-bar { --gap-above: 0.5rem; margin-top: calc(-1 * var(--gap-above)); padding-top: var(--gap-above); background: var(--background) }

/* The tally stays put in a window that's at least twice --tallest-tally, and Tab stops clear of it. */
@media (height >= 20rem) {
  .tally-bar { position: sticky; top: var(--header-cover); z-index: 1 }
  .marking button { scroll-margin-top: var(--tallest-tally) }
}

/* The header and the bottom bar scroll away in a window that's under about twice all three heights. */
@media (height < 34rem) {
  :root { --header-cover: 0; scroll-padding-block: 0 }
  .shell { padding-bottom: 0 }
  .shell > header, .shell > header nav { position: static }

  /* At the widths where the look has a bottom bar, that becomes the header's second row. */
  @media (width <= 48rem) {
    .shell > header { flex-wrap: wrap; row-gap: 0; height: auto }
    .shell .brand { flex: 1; min-height: var(--header-height) }
    .shell > header nav { order: 1; flex: 1 0 100% }
  }

  /* Messages keep to the lower half. The toasts have a max-height in their style attribute, which
     only !important overrides. */
  .toasts { --toasts-inset: auto 0 0 auto }
  #notices { bottom: 0; margin-block: 0 }
  .toasts, #notices { max-height: 50dvh !important; overflow-y: auto }
}
