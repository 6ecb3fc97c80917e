/* Everything on the stage is measured in --place, which is the room that one bell takes. */
.stage {
  --margins: 21rem;
  --tallest: clamp(5.2rem, (100vh - 28rem) / 3.5, 9.5rem);
  --place: min(var(--tallest), (100cqw - var(--margins)) / (var(--places) + 0.7));
  width: calc(var(--place) * var(--places));
  margin-inline: auto;
}

.lane { position: relative; height: calc(var(--place) * 0.82); pointer-events: none }

.carpet {
  position: absolute;
  inset: auto calc(var(--place) * -0.25) calc(var(--place) * -0.07);
  height: calc(var(--place) * 0.26);
  padding-inline: calc(var(--place) * 0.25);
  /* A dot marks each place. */
  background:
    radial-gradient(ellipse 5% 10%, var(--voice) 90%, transparent) 0 0 / var(--place) 100% content-box,
    color-mix(in srgb, var(--robe-shade) 55%, transparent);
  clip-path: polygon(2.5% 0, 97.5% 0, 100% 100%, 0 100%);
}

.lane.by-jade { margin-bottom: calc(var(--place) * 0.04) }

/* A ringer rocks from foot to foot between places, and stands upright at each one. */
.ringer {
  position: absolute;
  width: var(--place);
  translate: calc(var(--position) * 100%);
  rotate: calc(sin(var(--position) * 1turn) * 4deg);
  transform-origin: bottom;
}

.by-amber .ringer { z-index: 2 }

.pace {
  position: absolute;
  left: calc(100% + var(--place) * 0.45);
  bottom: -0.4rem;
  width: 9rem;
  margin: 0;
  color: var(--faded);
  font-size: 0.8rem;
  line-height: 1.25;
}

.by-jade .pace { bottom: -2.1rem }
.pace b { display: block; color: var(--voice); font: 600 1.1rem var(--font-heading) }

/* Without room at the sides, the ringers' names go above and below the stage. */
@media (width < 62rem) {
  .stage { --margins: 0rem; padding-block: 1.8rem }
  .pace { inset: auto 0 -2rem; width: auto; text-align: center }
  .by-jade .pace { inset: -1.6rem 0 auto }
  .pace b { display: inline }
}
