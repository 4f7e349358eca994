import widgets/dialog
import ../rules/backlog { max_ideas }
import ../rules/paste { read_list }
import ../session
import ./list_field { ListField }

pub view AddIdeasDialog(on.close) {
  live pasted = read_list(session.typed, session.titles)
  live room = max_ideas - session.titles.size
  live is_ready = 1 <= @pasted.titles.size <= @room

  fn add() {
    if not @is_ready { return }
    session.add_ideas(copy @pasted.titles)
    on.close()
  }

  <dialog.Dialog aria-label="More ideas" on.close={on.close()}>
    <form on.submit={add()}>
      <h2>"Slot in more ideas"</h2>
      <ListField label="New ideas" pasted={@pasted} room={@room}/>
      <footer>
        <button type="button" on.click={on.close()}>"Cancel"</button>
        <button class="primary" disabled={not @is_ready}>"Add to the list"</button>
      </footer>
    </form>
  </dialog.Dialog>
}
