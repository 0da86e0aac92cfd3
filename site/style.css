@import "stet/look";

@palette { color: #b4500f; gray: warm }

:root {
  --font-heading: "Iowan Old Style", Charter, "Bitstream Charter", Georgia, serif;

  /* The map is quiet, so that the sites stand out in gold. */
  --country: light-dark(#eeebdf, #1a1c1b);
  --street: light-dark(#ffffff, #121313);
  --lot-line: light-dark(#8f8875, #7d7b72);
  --building: light-dark(#a9a292, #6f6d66);
  --water: light-dark(#79b2d6, #3f7ba6);
  --flood: light-dark(#cfe5f1, #1d3546);
  --strip: light-dark(#cde3c3, #233a29);
  --strip-hatch: light-dark(#83b37c, #4d8156);
  --map-text: light-dark(#5d584c, #bdb9ad);
  --landmark-text: light-dark(#1f4d5e, #cfe6ee);
  --candidate: light-dark(#fbd277, #7d5c19);
  --chosen: light-dark(#f79a3e, #c06a1b);
  --cut-off: light-dark(#fff6ea, #2e2620);
  --displaced: light-dark(#9c1620, #ffd0c8);
  --pointed: light-dark(#1c56c4, #8db8ff);
  --ink: light-dark(#35240f, #fff1d6);
}

.zone-residential { --zone: light-dark(#f4efe1, #34322c) }
.zone-commercial { --zone: light-dark(#f3dcda, #463131) }
.zone-industrial { --zone: light-dark(#e2dcec, #383248) }
.zone-civic { --zone: light-dark(#d0e6e0, #26403c) }
.zone-farm { --zone: light-dark(#e5e9c6, #363b23) }

/* A location's number matches its pin on the map. */
.location-number, .finalist-letter {
  display: grid;
  flex: none;
  place-items: center;
  width: 1.7rem;
  height: 1.7rem;
  border-radius: 50%;
  background: var(--ink);
  color: var(--street);
  font: 700 0.8rem var(--font-sans);
}

.finalist-letter { border-radius: 5px; background: var(--chosen); color: var(--ink) }

/* A swatch before some words, to tie them to a color on the map. */
.key-candidate { --key: var(--candidate) }
.key-chosen { --key: var(--chosen) }
.key-cut-off { --key: radial-gradient(var(--chosen) 35%, var(--cut-off) 45%) 0 0 / 50% 50% }
.key-displaced { --key: var(--displaced) }
.key-flood { --key: var(--flood) }
.key-ruled-out { --key: color-mix(in srgb, var(--ink) 55%, transparent) }
.key-strip { --key: repeating-linear-gradient(-45deg, var(--strip) 0 3px, var(--strip-hatch) 0 4px) }

:is(.key-candidate, .key-chosen, .key-cut-off, .key-displaced, .key-flood, .key-ruled-out, .key-strip)::before {
  content: "";
  display: inline-block;
  width: 0.9em;
  height: 0.9em;
  margin-right: 0.45em;
  border-radius: 2px;
  background: var(--key);
  box-shadow: inset 0 0 0 1px #8885;
  vertical-align: -0.1em;
}

/* A screen that scrolls, as every one but the map does. */
.screen { display: flex; flex-direction: column; gap: 1.5rem; padding: 1rem 1rem 2rem; overflow-y: auto; outline: none }
.screen h2 { margin: 0; font: 700 1.35rem var(--font-heading) }
