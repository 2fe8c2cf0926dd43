// What the page tells the person: a sentence at its foot, or a toast for a refusal.
import widgets/toasts

// A sentence about the latest change.
pub var news = ""

pub fn say(sentence: Str) { @news = sentence }

// A restart takes the last refusal's toast away, so a key that's held down doesn't pile them up.
pub action refuse(why: Text) {
  restart if running

  @news = ""
  _ = await toasts.show_with_button("{why} Nothing was moved.", "OK", kind: :warning, duration: 6s)
}
