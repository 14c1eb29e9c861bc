.outline {
  display: flex;
  flex-direction: column;
  height: 100%;
  min-height: 0;
  container-type: inline-size;
}

.files { flex: 1; min-height: 0; --indent: 1.25rem; }

.files :global([role="treeitem"]) {
  position: relative;
  height: auto;
  /* The tree itself indents each level by 1rem. */
  padding-inline: calc(0.5rem + var(--depth) * (var(--indent) - 1rem)) 1rem;
  border-radius: 0;
}
.files :global([role="treeitem"][aria-level="1"]) { border-top: 1px solid var(--border); }
.files :global([role="treeitem"][aria-selected="true"]) {
  background: color-mix(in srgb, var(--held) 13%, transparent);
  box-shadow: inset 3px 0 0 var(--held);
}

.rail {
  position: absolute;
  inset-block: 0;
  left: calc(var(--column) * var(--indent) + 1px);
  border-left: 1.5px solid var(--rail);
  pointer-events: none;
}

.rail.elbow {
  bottom: 50%;
  width: 0.75rem;
  border-bottom: 1.5px solid var(--rail);
  border-bottom-left-radius: 6px;
}

:global([role="treeitem"]:not([aria-expanded])) .rail.elbow { width: 1.8rem; }

.file {
  display: grid;
  grid-template-columns: minmax(8rem, 1fr) auto 8.9rem;
  align-items: center;
  flex: 1;
  min-width: 0;
  padding-block: 0.3rem;
}

.gauges { display: grid; grid-template-columns: 4.6rem repeat(5, 4.3rem); }

.headings {
  flex: none;
  padding: 0.6rem 1rem;
  font-size: 0.72rem;
  font-weight: 600;
  color: var(--muted-foreground);
}

.about { display: grid; min-width: 0; padding-right: 0.75rem; line-height: 1.3; }

.facts { display: flex; flex-wrap: wrap; gap: 0 0.5rem; min-width: 0; font-size: 0.75rem; }

.about small {
  white-space: nowrap;
  overflow: hidden;
  text-overflow: ellipsis;
  font-size: 0.75rem;
  color: var(--muted-foreground);
}

.title {
  display: flex;
  flex-wrap: wrap;
  align-items: center;
  gap: 0 0.4rem;
  min-width: 0;
  overflow: hidden;
}

.name { white-space: nowrap; overflow: hidden; text-overflow: ellipsis; font-weight: 500; }
.original .name { font: 700 1.05rem var(--font-heading); }
.faded .name { color: var(--muted-foreground); font-style: italic; }

.outlook { margin-left: 0.5rem; }

footer { padding: 0.6rem 1rem; border-top: 1px solid var(--border); }

header {
  display: flex;
  flex-wrap: wrap;
  align-items: center;
  gap: 0.3rem 1rem;
  min-height: 3rem;
  padding: 0.4rem 1rem;
  border-bottom: 1px solid var(--border);
  font-size: 0.86rem;
}
header .primary { margin-left: auto; }
.summary { display: flex; flex-wrap: wrap; gap: 0 1rem; margin: 0; }
.summary .padded { color: var(--padded-text); }
.summary .lost { color: var(--lost-text); }

.blank {
  display: grid;
  flex: 1;
  place-content: center;
  justify-items: center;
  gap: 0.5rem;
  padding: 2rem;
  text-align: center;
}

.blank :global(svg) { width: 2.5rem; height: 2.5rem; color: var(--held); }
.blank h2, .blank p { max-width: 24rem; margin: 0; }
.blank p { color: var(--muted-foreground); }

@container (width < 60rem) {
  .gauges { grid-template-columns: 4.1rem repeat(5, 3.55rem); --pip-width: 9px; }
}

@container (width < 50rem) {
  .file { grid-template-columns: minmax(0, 1fr) auto; }
  .gauges { grid-area: 1 / 2 / span 2; }
  .outlook { margin-left: 0; }
  .headings .outlook { display: none; }
}

/* The gauges go under the name, and stay at the right so that their columns line up. */
@container (width < 37rem) {
  .file { row-gap: 0.3rem; padding-block: 0.45rem; }
  .gauges { grid-area: 2 / 1 / auto / -1; justify-self: end; max-width: 100%; }
  .headings .about { display: none; }
  .headings { row-gap: 0; }
}

@container (width < 30rem) {
  .files { --indent: 1rem; }
  .files :global([role="treeitem"]), .headings { padding-right: 0.4rem; }

  .gauges {
    grid-template-columns: minmax(0, 3.3rem) repeat(5, minmax(0, 2.8rem));
    --pip-width: 7px;
    --reading-size: 0.64rem;
  }

  .headings { font-size: 0.6rem; }
  footer { display: none; }
}
