// Hands the keyboard's focus on, when the control that had it goes.
import browser

// Returns false if the outline isn't showing.
pub fn to_outline() -> ignorable Bool {
  tree = document.query_selector("div.tree") else return false
  tree.focus(prevent_scroll: true)
  true
}

// A change may disable the control that has the focus, as the last join does to Join…. Or it may
// remove it, and then the focus falls to the tab's panel, where the arrow keys do nothing.
pub action rescue() {
  restart if running

  await next_draw()
  if document.query_selector(":focus:not(:disabled, [role=tabpanel])") is not none { return }
  if not to_outline() { Window.focus_match("[role=tab][aria-selected=true]", 0) }
}
