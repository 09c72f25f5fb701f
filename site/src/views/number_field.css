.stepped { position: relative; }
.steppers { position: absolute; inset: auto 0.3rem 0.15rem auto; display: none; cursor: default; }
.steppers span { display: grid; place-content: center; padding-inline: 0.15rem; }
.steppers span:hover { color: var(--amber); }
.steppers :global(svg) { width: 0.75rem; height: 0.75rem; }

/* As with the browser's own, they show only for a mouse, and only on the field that's in use. */
@media (hover: hover) {
  .stepped:is(:hover, :focus-within) input:enabled + .steppers {
    display: grid;
    user-select: none;
  }
}
