import widgets/dialog
import ../actions
import ../current
import ../draft
import ../rules/backlog { max_ideas }
import ../rules/paste { read_list }
import ./list_field { ListField }

pub view AddIdeasDialog(on.close) {
  live pasted = read_list(draft.text, current.titles)
  live room = max_ideas - current.titles.size
  live has_news = not @pasted.titles.is_empty() or @pasted.count_resized(current.sizes) > 0
  live is_ready = @has_news and @pasted.titles.size <= @room

  fn add() {
    if not @is_ready { return }
    actions.paste(copy @pasted)
    on.close()
  }

  <dialog.Dialog aria-label="More ideas" on.close={on.close()}>
    <form on.submit={add()}>
      <h2>"Slot in more ideas"</h2>
      <ListField label="New ideas" pasted={@pasted} room={@room}/>
      <footer>
        <button type="button" on.click={on.close()}>"Cancel"</button>
        <button class="primary" disabled={not @is_ready}>"Add to the list"</button>
      </footer>
    </form>
  </dialog.Dialog>
}
