.strip {
  display: flex;
  align-items: center;
  gap: 1.3%;
  padding-inline: 0.75rem;
  background: var(--panel);
}

/* A lone lamp gets the room of two, so that its name fits above it. */
.bank {
  display: flex;
  flex: max(var(--lamps), 2) 1 0;
  justify-content: center;
  min-width: 0;
}

.name {
  padding-bottom: 3px;
  border-bottom: 1px solid color-mix(in srgb, var(--brass) 55%, transparent);
  color: var(--brass);
  font-size: 0.65rem;
  white-space: nowrap;
}

.lamp { height: var(--lamp-height, 13px); border-radius: 4px; background: #fff4dc20; transition: background-color 0.3s, box-shadow 0.3s; }
.bank .lamp { width: calc(100% / max(var(--lamps), 2) - 3px); margin-inline: 1.5px; }
.lamp[data-glow="playing"] { background: var(--playing); box-shadow: 0 0 6px #3fd68055; }

/* Amber differs in shape too, for people who can't tell it from green. */
.lamp[data-glow="waiting"] { border-radius: 1px; background: var(--waiting); box-shadow: 0 0 9px 1px #ffa51f99; scale: 1 1.25; }

.lamp[data-glow="both"] {
  --edge: clamp(25%, var(--amber, 45%), 75%);
  background: linear-gradient(to top, var(--waiting) var(--edge), var(--panel) 0 calc(var(--edge) + 1px), var(--playing) 0);
}

.legend { display: flex; flex-wrap: wrap; gap: 0.2rem 1rem; margin: 0; padding: 0; color: var(--muted-foreground); font-size: 0.8rem; }
.legend li { display: flex; align-items: center; gap: 0.4rem; margin: 0; }
.legend .lamp { width: 8px; }

.captions { padding: 0; font-size: 0.78rem; list-style: none; }

/* Each lamp in the legend gets a bit of the dark panel, and an unlit one is hollow, not faint. */
@media (forced-colors: active) {
  .lamp[data-glow] { box-shadow: none; forced-color-adjust: none; }
  .lamp[data-glow="unlit"] { background: var(--panel); box-shadow: inset 0 0 0 1px #b8b8b8; }
  .legend .lamp { margin-inline: 3px; outline: 3px solid var(--panel); }
}
