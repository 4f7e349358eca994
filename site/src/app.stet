import widgets/dialog
import widgets/toasts
import widgets/tooltips
import ./commands
import ./session
import ./views/setup { Setup }
import ./views/workspace { Workspace }

// Erasing the list can't be undone, so no control does it without asking.
claim before session.erase(_) { dialog.confirm returned true }

view Page() {
  <div on.keydown={commands.press(event)}>
    if session.titles.is_empty() { <Setup/> } else { <Workspace/> }
    <dialog.ConfirmDialog/>
    <toasts.ToastList/>
    <tooltips.Tooltips/>
  </div>
}
