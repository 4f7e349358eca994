import icons { Icon }
import widgets/dialog
import widgets/menus { Menu, MenuItem }
import ../actions
import ../commands { KeysHelp }
import ../saving
import ../sharing

pub view MoreMenu() {
  var shows_keys = false

  <Menu class="ghost icon" aria-label="More">
    view label() { <Icon name={icons.ellipsis}/> }
    <MenuItem on.click={sharing.copy_ranking()}>"Copy as text"</MenuItem>
    <MenuItem on.click={sharing.download_ranking()}>"Download as CSV"</MenuItem>
    <MenuItem on.click={@shows_keys = true}>"Show the keys"</MenuItem>
    <MenuItem on.click={start_over()}>"Start a new list"</MenuItem>
  </Menu>
  if @shows_keys {
    <dialog.Dialog aria-label="Keys" on.close={@shows_keys = false}>
      <h2>"Keys"</h2>
      <KeysHelp/>
      <footer><button on.click={@shows_keys = false}>"Close"</button></footer>
    </dialog.Dialog>
  }
}

action start_over() {
  skip if running

  asked_about = copy saving.snapshot
  detail = "This erases the ideas and answers that are here, and can't be undone."
  if await dialog.confirm("Start a new list?", detail, accept: "Erase", is_destructive: true) {
    actions.erase(asked_about)
  }
}
