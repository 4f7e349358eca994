// The keyboard's shortcuts.
import widgets/shortcuts { Command }
import ./actions { Choice }
import ./sight

type Action = choose(Choice) | put_off | undo | redo

const commands: List<Command<Action>> = [
  Command { id: :choose(:left), label: "The left one comes first", keys: "left" },
  Command { id: :choose(:right), label: "The right one comes first", keys: "right" },
  Command { id: :choose(:equal), label: "They're equal", keys: "=" },
  Command { id: :put_off, label: "Put this pair off until later", keys: "l" },
  Command { id: :undo, label: "Undo", keys: "mod+z" },
  Command { id: :redo, label: "Redo", keys: "mod+shift+z" },
]

var listener = shortcuts.Listener()

pub view KeysHelp() { <shortcuts.Sheet commands={commands}/> }

pub fn press(key: KeyEvent) {
  match @listener.press(key, commands) else return {
    // A key that's held down would answer or put off questions that nobody has read.
    :choose(choice) => if not key.repeat and sight.admit_key() { actions.choose(choice) }
    :put_off => if not key.repeat and sight.admit_key() { actions.put_off() }
    :undo => actions.undo()
    :redo => actions.redo()
  }
}
