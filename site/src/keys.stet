// Playing with the keyboard.
import widgets/shortcuts { Command }
import ./game
import ./pointer
import ./rules/grid { Dip, Edge }

pub type Action = pull_from(Edge) | cancel | undo | redo | reset | hint

pub const commands: List<Command<Action>> = [
  Command { id: Action.pull_from(:bottom), label: "Pull the water up", keys: "up" },
  Command { id: Action.pull_from(:top), label: "Pull the water down", keys: "down" },
  Command { id: Action.pull_from(:right), label: "Pull the water left", keys: "left" },
  Command { id: Action.pull_from(:left), label: "Pull the water right", keys: "right" },
  Command { id: Action.cancel, label: "Cancel or skip", keys: "escape" },
  Command { id: Action.undo, label: "Undo", keys: "z" },
  Command { id: Action.undo, label: "Undo", keys: "mod+z" },
  Command { id: Action.redo, label: "Redo", keys: "y" },
  Command { id: Action.reset, label: "Reset", keys: "r" },
  Command { id: Action.hint, label: "Hint", keys: "h" },
]

var listener = shortcuts.Listener()

pub fn press(event: KeyEvent) {
  chosen = @listener.press(event, commands) else return

  // The keys have taken over, so letting go of the pointer mustn't dip whatever they aim.
  pointer.ignore_rest_of_pull()
  match chosen {
    :pull_from(edge) => pull_from(edge)
    :cancel => game.cancel()
    :undo => game.undo()
    :redo => game.redo()
    :reset => game.start_over()
    :hint => if not event.repeat { game.press_hint() }
  }

  // Enter and Space dip only from the canvas, so that they can still press buttons.
  if game.aim is not none { Window.focus("envelope") }
}

// An arrow moves the waterline its own way, so the opposite arrow makes a dip shallower.
fn pull_from(edge: Edge) {
  if game.aim is some(aimed) and aimed.edge == opposite(edge) {
    game.aim_at(Dip { ..aimed, depth: aimed.depth - 1 })
  } else {
    game.aim_deeper(edge)
  }
}

table opposite(edge: Edge) -> Edge {
  :left   => :right
  :top    => :bottom
  :bottom => :top
  :right  => :left
}
