.drag-card {
  position: fixed;
  top: min(var(--y) + 1.1rem, 100dvh - 8rem);
  left: min(var(--x) + 1.1rem, 100vw - 17.5rem);
  z-index: 10;
  display: grid;
  width: 17rem;
  padding: 0.5rem 0.75rem;
  border: 1px solid var(--brass);
  border-radius: 0.5rem;
  background: var(--raised);
  box-shadow: 0 10px 30px #000;
  outline: none;
  pointer-events: none;
}
