import widgets/dialog
import widgets/toasts
import ../rules/backlog { max_ideas }
import ../rules/paste { read_list }
import ../session
import ./list_field { ListField }

// The caller keeps the text, so that closing the dialog by mistake doesn't lose it.
pub view AddIdeasDialog(edit text: Text, on.close) {
  live pasted = read_list(@text, session.titles)
  live room = max_ideas - session.titles.size
  live is_ready = 1 <= @pasted.titles.size <= @room

  fn add() {
    if not @is_ready { return }
    titles = copy @pasted.titles
    if not session.add_ideas(titles) { return on.close() }
    toasts.show("Added {titles.size.with_noun("idea", "ideas")}. Your answers all still stand.")
    @text = ""
    on.close()
  }

  <dialog.Dialog aria-label="More ideas" on.close={on.close()}>
    <form on.submit={add()}>
      <h2>"Slot in more ideas"</h2>
      <ListField label="New ideas" text={edit @text} pasted={@pasted} room={@room}/>
      <footer>
        <button type="button" on.click={on.close()}>"Cancel"</button>
        <button class="primary" disabled={not @is_ready}>"Add to the list"</button>
      </footer>
    </form>
  </dialog.Dialog>
}
