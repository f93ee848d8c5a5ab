// What the keyboard can do, and where.
import widgets/shortcuts { Command }
import ../rules/moves { turned }
import ./clock
import ./drag
import ./editor
import ./plan
import ./selection

pub type Action = undo | redo | turn | duplicate | remove | let_go | play

const for_the_piece: List<Command<Action>> = [
  Command { id: :turn, label: "Turn the selected bay or lane", keys: "r" },
  Command { id: :duplicate, label: "Duplicate the selected piece", keys: "d" },
  Command { id: :remove, label: "Remove the selected piece", keys: "delete" },
]

// Only the yard's panel hears these, since from elsewhere the piece may be out of sight. A Mac's
// delete key is Backspace.
pub const in_the_yard =
  for_the_piece + [Command<Action> { id: :remove, label: "", keys: "backspace" }]

pub const anywhere: List<Command<Action>> = [
  Command { id: :let_go, label: "Cancel a drag, or select nothing", keys: "escape" },
  Command { id: :play, label: "Play or pause the night", keys: "p" },
  Command { id: :undo, label: "Undo", keys: "mod+z" },
  Command { id: :redo, label: "Redo", keys: "mod+shift+z" },
]

pub const all = for_the_piece + anywhere

pub fn run(command: Action) {
  // A change in the middle of a drag would be overwritten when the piece was dropped.
  if drag.is_under_way {
    if command is :let_go { drag.cancel() }
    return
  }

  match command {
    :play => clock.toggle()
    :undo => plan.undo_step()
    :redo => plan.redo_step()
    :turn => if selection.selected is some(piece) { editor.put(turned(piece)) }
    :duplicate => if selection.selected is some(piece) { editor.duplicate(piece) }
    :remove => if selection.selected is some(piece) { editor.remove(piece) }
    :let_go => selection.select(none)
  }
}
