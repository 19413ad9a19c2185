/* The sliders stay in sight while the promises scroll past, if the window has room for them. */
@media screen and (width >= 62rem) and (height >= 50rem) {
  aside { position: sticky; top: 4.5rem; max-height: calc(100dvh - 5.5rem); overflow-y: auto; }
}
