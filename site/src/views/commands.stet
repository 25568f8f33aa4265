// The keyboard's shortcuts.
import widgets/shortcuts { Command }

pub type Action = cone_tool | bare_tool | suppose | hint | undo | redo

pub const commands: List<Command<Action>> = [
  Command { id: :cone_tool, label: "Mark cones", keys: "c" },
  Command { id: :bare_tool, label: "Mark bare ground", keys: "b" },
  Command { id: :suppose, label: "Suppose", keys: "s" },
  Command { id: :hint, label: "Hint", keys: "h" },
  Command { id: :undo, label: "Undo", keys: "mod+z" },
  Command { id: :redo, label: "Redo", keys: "mod+shift+z" },
]
