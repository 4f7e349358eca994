import widgets/dialog
import widgets/toasts
import widgets/tooltips
import ./commands
import ./session
import ./views/setup { Setup }
import ./views/workspace { Workspace }

view Page() {
  <div on.keydown={commands.press(event)}>
    if session.titles.is_empty() { <Setup/> } else { <Workspace/> }
    <dialog.ConfirmDialog/>
    <toasts.ToastList/>
    <tooltips.Tooltips/>
  </div>
}
