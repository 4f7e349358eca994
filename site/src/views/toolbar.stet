import icons { Icon }
import ../actions
import ../history
import ./add_ideas { AddIdeasDialog }
import ./more_menu { MoreMenu }

pub view Toolbar() {
  var is_adding = false

  <header class="toolbar">
    <h1><img src="/icon.svg" alt=""/><span>"Which Comes First"</span></h1>
    <button
      class="ghost icon"
      aria-label="Undo"
      data-tip="Undo"
      disabled={not history.can_undo}
      on.click={actions.undo()}
    >
      <Icon name={icons.undo_2}/>
    </button>
    <button
      class="ghost icon"
      aria-label="Redo"
      data-tip="Redo"
      disabled={not history.can_redo}
      on.click={actions.redo()}
    >
      <Icon name={icons.redo_2}/>
    </button>
    <button on.click={@is_adding = true}><Icon name={icons.plus}/>"Add ideas"</button>
    <MoreMenu/>
  </header>
  if @is_adding {
    <AddIdeasDialog on.close={@is_adding = false}/>
  }
}
