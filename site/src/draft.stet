// Ideas that have been typed in this tab, and aren't in the list yet.
import storage
import ./current
import ./rules/paste { read_list }
import ./rules/preview { Preview }

live kept = storage.slot<Text>("draft", "", area: :session)

pub live text = @kept.value
pub live pasted = read_list(@text, current.titles)
pub live preview = Preview(@pasted, current.sizes)

pub fn set_text(text: Text) { @kept.set(text) }
