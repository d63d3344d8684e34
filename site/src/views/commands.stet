// The page's keyboard shortcuts.
import widgets/shortcuts { Command }
import ../rules/brush { Radius, Tool }
import ../state/painting
import ../state/studio
import ./toolbox { tool_label }

pub type Action = choose(Tool) | resize(Int) | undo | redo | cancel

pub const commands: List<Command<Action>> = Tool.all.map(choosing) + [
  Command { id: Action.resize(-1), label: "Narrower brush", keys: "[" },
  Command { id: Action.resize(1), label: "Wider brush", keys: "]" },
  Command { id: Action.undo, label: "Undo", keys: "mod+z" },
  Command { id: Action.redo, label: "Redo", keys: "mod+shift+z" },
  Command { id: Action.cancel, label: "Cancel the stroke", keys: "escape" },
]

fn choosing(tool: Tool) -> Command<Action> {
  Command { id: Action.choose(tool), label: tool_label(tool), keys: "{Int(tool) + 1}" }
}

pub fn run(chosen: Action) {
  match chosen {
    :choose(tool) => painting.choose(tool)
    :resize(change) => painting.set_radius(Radius.of(painting.brush.radius + change) else return)
    :undo => studio.go_back()
    :redo => studio.go_forward()
    :cancel => studio.cancel_stroke()
  }
}
