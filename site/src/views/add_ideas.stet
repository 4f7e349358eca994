import widgets/dialog
import ../actions
import ../draft
import ./list_field { ListField }

pub view AddIdeasDialog(on.close) {
  fn add() {
    if not draft.preview.can_be_added() { return }
    actions.add_draft()
    on.close()
  }

  <dialog.Dialog aria-label="More ideas" on.close={on.close()}>
    <form on.submit={add()}>
      <h2>"Slot in more ideas"</h2>
      <ListField label="New ideas"/>
      <footer>
        <button type="button" on.click={on.close()}>"Cancel"</button>
        <button class="primary" disabled={not draft.preview.can_be_added()}>
          "Add to the list"
        </button>
      </footer>
    </form>
  </dialog.Dialog>
}
