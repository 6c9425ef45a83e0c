// The keyboard shortcuts.
import widgets/shortcuts { Command }
import ../rules/painting { Group, group_count }
import ./brush
import ./plans

pub type Action = group(Group) | block | brush | mirror | undo | redo

pub live all: List<Command<Action>> = List.filled_by(group_count, i => group_command(i + 1)) + [
  Command { id: :block, label: "Paint blocks", keys: "r" },
  Command { id: :brush, label: "Paint freehand", keys: "b" },
  Command { id: :mirror, label: "Mirror across the aisle", keys: "m" },
  Command { id: :undo, label: "Undo", keys: "mod+z" },
  Command { id: :redo, label: "Redo", keys: "mod+shift+z" },
]

fn group_command(group: Group) -> Command<Action> {
  Command { id: :group(group), label: "Paint with group {group}", keys: "{group}" }
}

var listener = shortcuts.Listener()

pub fn press(key: KeyEvent) {
  if key.key == "Escape" { brush.cancel() }
  match @listener.press(key, @all) else return {
    :group(group) => brush.choose_group(group)
    :block => brush.choose_tool(:block)
    :brush => brush.choose_tool(:brush)
    :mirror => brush.toggle_mirror()
    :undo => plans.undo_change()
    :redo => plans.redo_change()
  }
}
