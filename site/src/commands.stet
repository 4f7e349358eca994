// The keyboard's shortcuts.
import widgets/shortcuts { Command }
import ./actions
import ./presses { Reply }

type Action = reply(Reply) | undo | redo

const commands: List<Command<Action>> = [
  Command { id: :reply(:choose(:left)), label: "The left one comes first", keys: "left" },
  Command { id: :reply(:choose(:right)), label: "The right one comes first", keys: "right" },
  Command { id: :reply(:choose(:equal)), label: "They're equal", keys: "=" },
  Command { id: :reply(:put_off), label: "Put this pair off until later", keys: "l" },
  Command { id: :undo, label: "Undo", keys: "mod+z" },
  Command { id: :redo, label: "Redo", keys: "mod+shift+z" },
]

var listener = shortcuts.Listener()

pub view KeysHelp() { <shortcuts.Sheet commands={commands}/> }

pub fn press(key: KeyEvent) {
  match @listener.press(key, commands) else return {
    :reply(reply) => presses.on_key(key, reply)
    :undo => actions.undo()
    :redo => actions.redo()
  }
}
