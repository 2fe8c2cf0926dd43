// How far up and down the pointer has gone since it was pressed, and what that allows a drag to do.
// Each y is in pixels from the window's top, so it grows downward.

// A hand that only picks a row up may still slip this many pixels up or down.
const longest_slip = 12.0

pub type Travel { start_y: F64, min_y: F64, max_y: F64 }

pub fn Travel.new(y: F64) -> Travel { Travel { start_y: y, min_y: y, max_y: y } }

pub fn Travel.reach(edit self, y: F64) {
  @min_y = min(@min_y, y)
  @max_y = max(@max_y, y)
}

// Once this is true it stays so, even if the pointer comes back.
pub fn Travel.is_more_than_a_slip(self) -> Bool {
  max(@start_y - @min_y, @max_y - @start_y) > longest_slip
}

// Whether the pointer, now at `y`, has been brought toward the nearer of two edges. It may have
// been near that edge all along, so it has to come over halfway from the farthest that it's been.
pub fn Travel.is_toward_edge(self, y: F64, top: F64, bottom: F64) -> Bool {
  if y < halfway(top, bottom) { y < halfway(@max_y, top) } else { y > halfway(@min_y, bottom) }
}

fn halfway(from: F64, to: F64) -> F64 { (from + to) / 2.0 }
