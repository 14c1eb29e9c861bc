.comparison { display: grid; grid-template-columns: 1fr 1fr; gap: 0.2rem 0.6rem; }
.comparison > small { grid-column: 1 / -1; font-size: 0.72rem; color: var(--muted-foreground); }
.definitions { position: absolute; width: 0; height: 0; }

.specimen { margin: 0; --blur: 0; --color: saturate(1); --compression: opacity(1); }
.specimen svg {
  display: block;
  width: 100%;
  height: auto;
  border-radius: 4px;
  background: repeating-linear-gradient(135deg, var(--border) 0 3px, var(--background) 3px 6px);
}
figcaption { margin-top: 0.25rem; font-size: 0.78rem; font-weight: 600; color: var(--foreground); }

.degraded { filter: blur(var(--blur)) var(--compression) var(--color); }
[data-resolution="4"] { --blur: 0.5px; }
[data-resolution="3"] { --blur: 0.8px; }
[data-resolution="2"] { --blur: 1.5px; }
[data-resolution="1"] { --blur: 2.4px; }
[data-color="3"] { --color: saturate(0.85); }
[data-color="2"] { --color: grayscale(1); }
[data-color="1"] { --color: grayscale(1) brightness(0.72) contrast(30); }
[data-detail="2"] { --compression: url(#specimen-light); }
[data-detail="1"] { --compression: url(#specimen-heavy); }
[data-margins="2"] .cropped { clip-path: inset(9px 10px 18px 10px) view-box; }
[data-margins="1"] .cropped { clip-path: inset(23px 22px 33px 25px) view-box; }

.specimen[data-resolution="0"] svg {
  background: var(--background);
  box-shadow: inset 0 0 0 1px var(--border);
}

text { fill: #241c12; font: 10.5px var(--font-heading); }
.title { font-size: 17px; font-weight: 700; fill: #8c2f22; }
.marginal { font-size: 7.5px; font-style: italic; fill: #5a4630; }
.typescript text { fill: var(--foreground); font-family: var(--font-sans); font-size: 10.5px; }
.typescript, .specimen[data-resolution="0"] .found { translate: -44px -4px; }
.found { fill: color-mix(in srgb, var(--added) 30%, transparent); stroke: var(--added); }
