// The keyboard's shortcuts, and what they do.
import widgets/shortcuts
import ./dialogs
import ./drag
import ./history
import ./rearranging
import ./screen

pub type Command = earlier | later | move | split | join | hours | best_move | undo | redo

// It's a function because the prover can't yet check a constant's keys, which app.stet's claims
// need.
pub fn all() -> List<shortcuts.Command<Command>> {
  [
    shortcuts.Command { id: :earlier, label: "Move the row earlier", keys: "alt+up" },
    shortcuts.Command { id: :later, label: "Move the row later", keys: "alt+down" },
    shortcuts.Command { id: :move, label: "Move it to another session", keys: "alt+m" },
    shortcuts.Command { id: :split, label: "Split the movement", keys: "alt+s" },
    shortcuts.Command { id: :join, label: "Join it to another part", keys: "alt+j" },
    shortcuts.Command { id: :hours, label: "Change the session's hours", keys: "alt+h" },
    shortcuts.Command { id: :best_move, label: "Make the best move", keys: "alt+b" },
    shortcuts.Command { id: :undo, label: "Undo", keys: "mod+z" },
    shortcuts.Command { id: :redo, label: "Redo", keys: "mod+shift+z" },
  ]
}

pub fn run(command: Command) {
  // The rows hold still while one of them is in the hand.
  if drag.is_under_way { return }

  // A row that can't be seen isn't moved.
  if screen.showing != :order and command is not :best_move | :undo | :redo { return }

  match command {
    :earlier => rearranging.step(:earlier)
    :later => rearranging.step(:later)
    :move => rearranging.begin_move()
    :split => dialogs.begin_split()
    :join => rearranging.begin_join()
    :hours => dialogs.begin_hours()
    :best_move => rearranging.make_best_move()
    :undo => history.undo()
    :redo => history.redo()
  }
}
