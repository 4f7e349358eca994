import widgets/dialog
import widgets/toasts
import widgets/tooltips
import ./actions
import ./commands
import ./current
import ./sight
import ./views/setup { Setup }
import ./views/workspace { Workspace }

// Erasing the list can't be undone, so no control does it without asking.
claim before actions.erase(_) { dialog.confirm returned true }

// A list that takes the form's place would otherwise be scrolled as far as the form was.
task show_first_question {
  loop {
    await until current.titles.is_empty()
    await until not current.titles.is_empty()
    sight.show_question()
  }
}

view Page() {
  <div on.keydown={commands.press(event)}>
    if current.titles.is_empty() { <Setup/> } else { <Workspace/> }
    <dialog.ConfirmDialog/>
    <toasts.ToastList/>
    <tooltips.Tooltips/>
  </div>
}
