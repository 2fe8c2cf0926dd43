/* The masthead, and the frame that fills the window. In a short window, the page scrolls. */
.app { display: flex; flex-direction: column; height: 100dvh; min-height: 26rem; background: var(--hall); }

/* Its height holds still whatever a drag previews, or the rows would shift under the pointer. */
.masthead { display: flex; align-items: center; gap: 1rem; padding: 0.9rem 1.25rem 0.4rem; white-space: nowrap; }
.masthead hgroup { min-width: 0; margin-right: auto; }
.masthead hgroup > * { overflow: hidden; text-overflow: ellipsis; }
.masthead h1 { margin: 0; color: var(--brass); font-size: 1.6rem; font-weight: 500; }
.masthead p { margin: 0; }

.total { display: grid; justify-items: end; color: var(--muted-foreground); font-size: 0.8rem; }
.total strong { color: var(--waiting); font-size: 2rem; font-weight: 600; font-variant-numeric: tabular-nums; line-height: 1.1; text-shadow: 0 0 18px #ffa51f55; white-space: nowrap; }
.total.nobody strong { color: var(--playing); text-shadow: 0 0 18px #3fd68066; }
.unplaced { width: fit-content; padding: 0.1rem 0.7rem; border: 1px solid; border-radius: 1rem; color: var(--waiting); font-size: 0.85rem; font-weight: 600; white-space: nowrap; }

.bar { display: flex; flex-wrap: wrap; align-items: center; gap: 0.4rem 1.5rem; padding: 0.25rem 1.25rem 0.5rem; border-bottom: 1px solid var(--rule); }
.desk { display: flex; flex: 1; min-width: 0; min-height: 0; margin: 0; padding: 0; }
.bar [role="tablist"] { margin: 0; border: 0; box-shadow: none; }
.tools { --gap: 0.25rem; }

.news { min-height: 2rem; margin: 0; padding: 0.35rem 1.25rem; border-top: 1px solid var(--rule); color: var(--brass); font-size: 0.85rem; }

.inspector { flex: none; width: 20rem; overflow-y: auto; border-left: 1px solid var(--rule); background: var(--raised); }
.inspector section { padding: 0.9rem 1.1rem; }
.inspector h2 { margin: 0; color: var(--brass); font: 1.2rem/1.25 var(--font-heading); }
.selection { display: grid; gap: 0.4rem; border-bottom: 1px solid var(--rule); }
.selection p { margin: 0; }
.actions { display: grid; grid-template-columns: repeat(3, 1fr); gap: 0.35rem; margin-top: 0.2rem; }
[role="menuitem"] .choice { padding-block: 0.3rem; }
.choice { display: grid; max-width: 26rem; text-align: start; white-space: normal; }

/* Titles and names are typed, so they may be of any length. */
.news, .choice, .calls p, .drag-card, .toast > :not(button), h2 { overflow-wrap: anywhere; }
