// Ideas that have been typed in this tab, and aren't in the list yet.
import storage

live kept = storage.slot<Text>("draft", "", area: :session)

pub live text = @kept.value

pub fn set_text(text: Text) { @kept.set(text) }
